// The rules of the game. Its lists are read from the rules' own tables, so that they stay true.
import widgets/dialog
import ../rules/fortune { Harmony }
import ../rules/traits { Need, Temper }

pub view Handbook(on.close) {
  <dialog.Dialog class="handbook" aria-label="The clerk’s handbook" on.close={on.close()}>
    <h2 tabindex="-1" autofocus>"The clerk’s handbook"</h2>
    <Detecting/>
    <Deciding/>
    <Weighing/>
    <footer><button on.click={on.close()}>"Put it away"</button></footer>
  </dialog.Dialog>
}

view Detecting() {
  <section>
    <h3 class="eyebrow">"Finding a swap"</h3>
    <ul>
      <li>"Every borrowed habit comes from a present or a former partner. Questions are free."</li>
      <li>
        "A habit that "
        <b>"isn’t fading"</b>
        " is the present partner’s. Press “Whose?” beside it and name the secret partner, and they’ll confess, even if a partner in the papers has it too. Any other challenge brings a complaint."
      </li>
      <li>
        "If the partner on paper doesn’t have that habit, there has been a swap. If two in the queue have it, look for a second habit, or question them both. There’s always enough to be sure."
      </li>
      <li>
        "A "
        <b>"fading"</b>
        " habit is a former partner’s. It can be a hint, but it never brings a confession."
      </li>
    </ul>
  </section>
}

view Deciding() {
  live had_alone = Need.all.filter(need => need.can_be_had_alone).map(need => need.label)

  <section>
    <h3 class="eyebrow">"Deciding"</h3>
    <p>
      "Nobody can be registered twice, and whoever you leave out spends the year alone. Each ends it with up to four hearts."
    </p>
    <ul>
      <li>
        <b>"Together:"</b>
        " two hearts if the partner meets their need. Two more if their tempers suit, one if they rub along, and none if they grate."
      </li>
      <li>
        <b>"Alone:"</b>
        " one heart if their need can be had anyway ({@had_alone.join(", ")}), and more for some tempers."
      </li>
    </ul>
    <ul class="tempers">
      for temper in Temper.all {
        <li>
          <b>{temper.name}</b>
          " suits {tempers_that(:suits, temper)}, grates on {tempers_that(:grates, temper)}, and gets "
          "{fortune.solitude_hearts(temper).with_noun("heart", "hearts")} alone."
        </li>
      }
    </ul>
    <p>
      "“Take back”, at the desk or on the Scales, undoes your last press that changed the register, and goes one press further back each time, with no redo."
    </p>
  </section>
}

view Weighing() {
  <section class="weighing">
    <h3 class="eyebrow">"The Scales"</h3>
    <p>
      "Consult them while the office is open. They know only what you’ve found out, and leave the choosing to you. The seals are final at the first closing, so weigh the register before then."
    </p>
    <ul>
      <li>
        <b>"Circles:"</b>
        " tickets that uncovered bonds link together form a circle, and any other ticket is one by itself. Lines show which pairings are on paper, uncovered and registered."
      </li>
      <li>
        <b>"Forecasts:"</b>
        " only “How is home?” informs them. Someone you haven’t asked has 0 to 4 hearts with a partner, and 0 to 3 alone. Someone you have asked has an exact figure alone, and with a partner you’ve asked too. With one you haven’t, it’s 2 to 4 if their need is met, and else 0 to 2."
      </li>
      <li>
        <b>"Totals:"</b>
        " each circle and the day have one, for the register as it stands. It runs from the sum of the lows to the sum of the highs."
      </li>
      <li>
        <b>"Changes:"</b>
        " choosing a pairing registers it, and strikes out any lines in its way. “As on paper” replaces a circle’s lines with its pairs on paper, and “Let the swaps stand” with just its uncovered bonds."
      </li>
    </ul>
  </section>
}

fn tempers_that(harmony: Harmony, temper: Temper) -> Text {
  Temper.all
    .filter(other => fortune.harmony(temper, other) == harmony)
    .map(other => other.name)
    .join(" and ")
}

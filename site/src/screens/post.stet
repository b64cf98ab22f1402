// A year later: the Registrar's report, and a letter from every household.
import icons { Icon }
import ../art/face { Mood }
import ../art/portrait { Portrait }
import ../office
import ../rules/cast { Character }
import ../rules/deal
import ../rules/fortune { Hearts }
import ../rules/outcome { Household }
import ../words/letters
import ../words/names { name }
import ./report { Report }

pub view Post() {
  live homes = outcome.in_ticket_order(office.day, outcome.households(office.sitting))

  <main class="post">
    <Report/>
    <div class="letters">
      for home in @homes { <Letter home={home}/> }
    </div>
    <Onward/>
  </main>
}

view Onward() {
  live next_day = office.number % deal.last_day + 1

  <div class="row onward">
    <button on.click={office.play(:reopen)}><Icon name={icons.undo_2}/>"Turn back the year"</button>
    <button class="primary" on.click={office.start_day(@next_day)}>
      "On to day {@next_day}"
      <Icon name={icons.arrow_right}/>
    </button>
  </div>
}

view Letter(home: Household) {
  live letter = letters.letter_from(home, office.sitting)

  <article class="paper letter" aria-label="Letter from {name(home.writer)}">
    <header>
      <Sitter who={home.writer} partner={home.partner}/>
      if home.partner is some(partner) { <Sitter who={partner} partner={home.writer}/> }
    </header>
    <p>"Dear Clerk,"</p>
    <p class="opening">{@letter.opening}</p>
    <p>"{@letter.news} {@letter.tempers}"</p>
    <p class="signature">{@letter.farewell} " " <b>{name(home.writer)}</b></p>
    if @letter.postscript is some(postscript) and home.partner is some(partner) {
      <p class="postscript"><b>"P.S. from {name(partner)}: "</b>{postscript}</p>
    }
  </article>
}

// After a year together, each has caught the other's manner.
view Sitter(who: Character, partner: Character?) {
  live hearts = fortune.hearts(who, partner)

  <figure>
    <Portrait who={who} mood={mood(@hearts)} manner={partner?.habit(:manner)}/>
    <figcaption>
      <span class="sr-only">"{name(who)}: {@hearts} of 4 hearts"</span>
      for place in 0..4 {
        <span class="heart" class.full={place < @hearts}><Icon name={icons.heart}/></span>
      }
    </figcaption>
  </figure>
}

table mood(hearts: Hearts) -> Mood {
  0..=1 => :glum
  2     => :calm
  else  => :glad
}

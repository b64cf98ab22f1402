// Presses every control on every screen, to check what must hold whichever one it is. Controls are
// found with the Tab key, so one that's added later is pressed too.
import json
import test_tabs { BrowserTab, css, wait }
import ./rules/cast { Pair }
import ./rules/deal
import ./rules/samples
import ./rules/sitting { Move }
import ./saving { Saved }
import ./screens/clerk { miss_a_save, open_saved, saved_game }

with test_tabs

type Scene = desk | full_register | closing | challenging | calendar | scales | letters

// The clerk has a confession, a habit that can still be challenged, and a line in the register.
const morning: List<Move> = samples.challenging(:goose, :appetite, :bryony)
  + [Move.ask(:hester, :habit(:appetite)), :stamp(Pair { witch: :dorcas, animal: :rat })]

fn game_for(scene: Scene) -> Saved {
  match scene {
    // After the first closing, a full register is closed with no question.
    :full_register => Saved { moves: samples.stamping(deal.deal(1).queue()) + [:close, :reopen] }
    // Here a press may both strike out and stamp.
    :scales => Saved { moves: morning + samples.stamping(deal.deal(1).queue()[..3]) }
    :letters => Saved { moves: morning + [:close] }
    else => Saved { moves: morning }
  }
}

fn set_up(tab: BrowserTab, scene: Scene) {
  tab.store(:local, "registry", json.encode(game_for(scene)))
  tab.reload()
  match scene {
    :closing => tab.click("Close the office")
    :scales => tab.click("Scales")
    :challenging => {
      tab.click("Challenge Hester’s appetite")
      tab.click(css(".suspects b", text: "Tansy"))
    }
    :calendar => {
      tab.click("Day 1")
      tab.type(css("dialog input"), "2")
    }
    :desk | :full_register | :letters => {}
  }
}

// Sets the scene afresh for each of its controls, and calls `check` with the focus on that one.
fn at_each_control(scene: Scene, check: fn(BrowserTab)) {
  tab = open_saved(json.encode(game_for(scene)))
  set_up(tab, scene)
  within = if tab.count(css("dialog")) > 0 { "dialog" } else { "body" }
  for place in 0..=tab.count(css("{within} :is(button, input, summary)")) {
    set_up(tab, scene)
    for _ in 0..place { tab.press("tab") }
    check(tab)
  }
}

test "no press in a tab that has missed a save changes the game that it hasn't shown" {
  set_time_limit(120s)
  scene = each(Scene.all)
  shown = game_for(scene)
  unseen =
    each(Saved { ..shown, moves: shown.moves + [:reopen, :ask(:rat, :home)] }, Saved { number: 2 })

  at_each_control(scene, tab => {
    text = miss_a_save(tab, unseen)
    tab.press("enter")
    expect tab.stored(:local, "registry") == text
  })
}

// The other scenes are left out, since there the clerk has chosen a day or finished this one.
test "two presses of Enter, on any control, lose nothing of a day that's under way" {
  set_time_limit(120s)
  scene = each(Scene.desk, Scene.closing, Scene.challenging, Scene.scales)

  at_each_control(scene, tab => {
    for _ in 0..2 {
      tab.press("enter")
      wait(1s)
    }

    saved = saved_game(tab)
    expect saved.number == 1 and saved.moves.starts_with(morning)
  })
}

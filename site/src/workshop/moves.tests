// The list of who was moved by "Finish from here".
import test_tabs { BrowserTab, open_tab, wait }
import ./gestures { take_hold }
import ./maker { listed_moves, nudge, pin, put }

with test_tabs

test "a move counts from where the pupil stands, even if that's clear of the cut" {
  tab = open_tab("/#make")
  nudge(tab, "Kit", "shift+up", times: 5)
  nudge(tab, "Ben", "shift+down", times: 3)
  tab.click("Finish from here")
  expect listed_moves(tab) == ["Raised Ben 8 cm. Lowered Kit 18 cm."]
}

const lowered_ada: List<Text> = ["Lowered Ada 18 cm."]

fn finish_by_lowering_ada() -> BrowserTab {
  tab = open_tab("/#make")
  put(tab, "Ada", 114)
  tab.click("Finish from here")
  expect listed_moves(tab) == lowered_ada
  tab
}

test "the list of moves outlasts whatever leaves the design alone" {
  tab = finish_by_lowering_ada()
  tab.click("Ben")
  tab.click("Print")
  tab.click("Make your own")
  wait(1s)
  expect listed_moves(tab) == lowered_ada

  take_hold(tab, "Ben").move_diagonally(20.0)
  expect listed_moves(tab) == []
  tab.press("escape")
  tab.pointer_up()
  expect listed_moves(tab) == lowered_ada
}

type Change = move_and_back | undo_and_redo | pinning | another_tab

test "the list of moves goes for good at any change" {
  tab = finish_by_lowering_ada()
  match each(Change.all) {
    :move_and_back => for key in ["up", "down"] { nudge(tab, "Ada", key) }
    :undo_and_redo => for button in ["Undo", "Redo"] { tab.click(button) }
    :pinning => pin(tab, "Ada")
    :another_tab => {
      nudge(open_tab("/#make"), "Ada", "down")
      wait(1s)
    }
  }

  expect listed_moves(tab) == []
}

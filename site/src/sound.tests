import test_tabs { css, wait }
import ./steps { begin_stride, click_all, open_noon, past_fatou, set_off }

type Listener {}

Listener is Balafon {
  fn strike(self, _notes: [Int], _loudness: F64) {}
}

with test_tabs, Balafon = Listener {}

const cry: List<Int> = [21, 24, 21, 24, 21, 16]
const fanfare: List<Int> = [0, 4, 7, 9, 12, 9, 12, 16, 19, 24]
const lament: List<Int> = [7, 3, 0, -5, -12]

// All that's been played since the switch's own chime, but for footsteps, which are single notes.
fn tunes() -> List<List<Int>> {
  Balafon.strike.calls[1..].map(call => call.args.notes.list()).filter(notes => notes.size > 1)
}

type Pace = walked | hurried | reduced_motion

test "her tune is played once for each cry, as she cries, and never when she lets you go" {
  set_time_limit(180s)
  pace = each(Pace.walked, Pace.hurried, Pace.reduced_motion)
  tab = open_noon()
  tab.set_reduced_motion(pace == :reduced_motion)
  tab.click("Sound")
  for (cloth, cries) in [("violet fans", 1), ("gold cowries", 1), ("violet fans", 2)] {
    set_off(tab, cloth, past_fatou)
    if pace == :hurried { tab.click("Hurry") }
    while tab.is_visible("Hurry") {
      expect tunes() == List.filled(tab.count(css(".heard"), showing: "cried"), cry)
      wait(100ms)
    }

    expect tunes() == List.filled(cries, cry)
  }

  expect tab.texts(css(".heard"))[1] == "Let you go. Silent at Ama, Bisi, Coco, Efua, Fatou."

  // This exit begins while she's still crying.
  click_all(tab, past_fatou + ["An outrage! Storm off"])
  wait(6s)
  tab.reload()
  expect tunes() == List.filled(3, cry)
}

test "with sound off, nothing is played" {
  tab = open_noon()
  for cloth in ["violet fans", "gold cowries"] {
    set_off(tab, cloth, past_fatou)
    wait(6s)
  }

  steps.stride_to(tab, "Fatou")
  expect Balafon.strike.calls.is_empty()
}

test "the verdict's tune waits until the stride has been walked" {
  (rival, tune) = each(("Fatou", fanfare), ("Jojo", lament))
  tab = open_noon()
  tab.click("Sound")
  begin_stride(tab, rival)
  while tab.count(css(".verdict")) == 0 {
    expect tunes().is_empty()
    wait(100ms)
  }

  expect tunes() == [tune]
}

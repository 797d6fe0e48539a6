import test_tabs { css, open_tab, wait }
import ../helpers/album_steps { keep, kept_notice, open_album, put_back }
import ../helpers/booth { open_booth, pour }
import ../helpers/readings { controls, counts, invitation, pause_notice, remark, wait_for_counts }
import ../rules/paint { Pigment }
import ../viewing { Pace }

with test_tabs

test "after a card is put back, the panel says that it's paused, and a press pours nothing" {
  set_time_limit(240s)
  tab = open_booth()
  for pigment in Pigment.all {
    tab.click(pigment.label)
    pour(tab, 0, 0)
  }

  expect keep(tab) == kept_notice
  open_album(tab)
  put_back(tab, 1)
  expect remark(tab) == pause_notice

  black = counts(tab)[5]
  pour(tab, 0.5, 0, 300ms)
  expect counts(tab)[5] == black and remark(tab) == pause_notice

  tab.press("p")
  wait(500ms)
  expect counts(tab)[5].poured == black.poured and remark(tab) == invitation

  tab.click("Paused")
  tab.resize(1280, 720)
  last_row = tab.bounding_box(css(".counts tbody tr:nth-child(6)"))
  expect remark(tab) == pause_notice
  expect tab.bounding_box(css("h1")).y >= 0 and last_row.y + last_row.height <= 720
}

test "a pause leaves the attendant's remark, and a press then only sends the attendant away" {
  set_time_limit(240s)
  tab = open_booth(is_attended: true)
  said = remark(tab)
  tab.press("p")
  wait_for_counts()
  before = counts(tab)
  expect remark(tab) == said and tab.is_checked("Let the attendant paint") and not before.is_empty()

  pour(tab, 0.5, 0, 300ms)
  wait_for_counts()
  expect remark(tab) == pause_notice and not tab.is_checked("Let the attendant paint")
  expect counts(tab) == before
}

type Step = choose(Pace) | press_p | switch_attendant

test "the panel invites drops just when they'd pour, and says so when a pause stops them" (
  steps: [Step; 8],
) {
  tab = open_tab("/")
  for step in steps {
    match step {
      :choose(pace) => tab.click(pace.label)
      :press_p => tab.press("p")
      :switch_attendant => tab.click("Let the attendant paint")
    }

    is_mine = not tab.is_checked("Let the attendant paint")
    is_paused = controls(tab).pace == "Paused"
    expect tab.is_visible(invitation) == (is_mine and not is_paused)
    expect tab.is_visible(pause_notice) == (is_mine and is_paused)
  }
}

// The contacts and verdicts of a measured trench whose layers touch between two columns.
import test_tabs { css, open_tab }
import ../acting { add_clip, add_silt, enter_line, select, set_years }
import ../entering { type_line, type_trench }
import ../reading { contact_rows, fits, headlines, sheet_contacts }

with test_tabs

test "the true story of a steep pit fits, and the pit's sides are a doubtful contact" {
  set_time_limit(120s)
  tab = open_tab("/")
  type_trench(tab, [
    ("Clay", "0, 1.2; 4.9, 1.2, dug; 5, 1, dug; 6, 1, dug; 6.1, 1.2; 12, 1.2"),
    ("Sand", "0, 2; 4.9, 2, dug; 5, 1, dug; 6, 1, dug; 6.1, 2; 12, 2"),
    ("Pit fill", "4.9, 2; 6.1, 2"),
    ("Topsoil", "0, 2.5; 12, 2.5"),
  ])
  on_sheet = sheet_contacts(tab)
  can_mark = ["Clay", "Sand"].map(lower => tab.is_visible("Mark Pit fill fills a cut in {lower}"))
  tab.click("Save")
  add_silt(tab, 2)
  add_clip(tab, "A channel is dug")
  enter_line(tab, [
    ("Left end", "5"), ("Right end", "6"), ("Left level", "1"), ("Right level", "1"),
  ])
  add_silt(tab, 2)
  expect headlines(tab) == [] and fits(tab)
  expect on_sheet == [
    "Topsoil lies on Pit fill 1.1 m Firm",
    "Topsoil lies on Sand 10.8 m Firm",
    "Topsoil fills a cut in Sand 0.1 m Doubtful",
    "Pit fill fills a cut in Clay 1.1 m Firm",
    "Sand lies on Clay 10.8 m Firm",
    "Sand fills a cut in Clay 0.1 m Doubtful",
    "Clay lies on Bedrock 12.0 m Firm",
    "Pit fill fills a cut in Sand Doubtful",
  ]
  expect can_mark == [true, false]
  expect contact_rows(tab)[5..] == [
    "Topsoil fills a cut in Sand 0.1 m Doubtful",
    "Sand fills a cut in Clay 0.1 m Doubtful",
    "Pit fill fills a cut in Sand Doubtful",
  ]
}

test "silt may lie against an upright wall, but the wall may not stand on the silt" {
  set_time_limit(120s)
  tab = open_tab("/")
  type_trench(tab, [
    ("Clay", "0, 1; 12, 1"),
    ("Wall", "4, 2; 5, 2"),
    ("Silt", "0, 1.5; 12, 1.5"),
    ("Topsoil", "0, 2.5; 12, 2.5"),
  ])
  tab.click("Save")
  add_silt(tab, 1)
  add_clip(tab, "A bank is raised")
  add_silt(tab, 2)
  expect headlines(tab) == [] and fits(tab)
  expect contact_rows(tab).last() == "Silt lies on Wall Doubtful"

  select(tab, "Topsoil settles")
  set_years(tab, 1100, 1200)
  select(tab, "Wall is raised")
  set_years(tab, 1000, 1030)
  expect headlines(tab) == ["Wall never meets the clay", "Wall has a contact that nobody found"]
}

test "a contact that was marked firm loses its mark when its columns no longer have it" {
  set_time_limit(120s)
  tab = open_tab("/")
  type_trench(tab, [("Wall", "3, 1; 4, 2; 5, 2"), ("Silt", "0, 1.5; 12, 1.5")])
  tab.type("Mark Silt lies on Wall", "firm")
  type_line(tab, "Top of layer 1", "4, 2; 5, 2")
  expect sheet_contacts(tab).last() == "Silt lies on Wall Doubtful"
  tab.click("Save")
  tab.reload()
  tab.click(css("#contacts th button", text: "Length"))
  expect contact_rows(tab).has("Silt lies on Wall Doubtful")
}

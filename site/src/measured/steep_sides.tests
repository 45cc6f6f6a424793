// The contacts and verdicts of a measured trench whose layers have steep or upright sides.
import test_tabs { css, open_tab }
import ../acting { add_clip, add_silt, enter_line, select, set_years }
import ../entering { paste_rows, type_line, type_trench }
import ../reading { contact_rows, culprits, find_rows, fits, headlines, sheet_contacts }

with test_tabs

test "the true story of a steep pit fits, and the pit's sides are a doubtful contact" {
  set_time_limit(120s)
  tab = open_tab("/")
  type_trench(tab, [
    ("Clay", "0, 1.2; 4.9, 1.2, dug; 5, 1, dug; 6, 1, dug; 6.1, 1.2; 12, 1.2"),
    ("Sand", "0, 2; 4.9, 2, dug; 5, 1, dug; 6, 1, dug; 6.1, 2; 12, 2"),
    ("Pit fill", "4.9, 2; 6.1, 2"),
    ("Topsoil", "0, 2.5; 12, 2.5"),
  ])
  on_sheet = sheet_contacts(tab)
  can_mark = ["Clay", "Sand"].map(lower => tab.is_visible("Mark Pit fill fills a cut in {lower}"))
  tab.click("Save")
  add_silt(tab, 2)
  add_clip(tab, "A channel is dug")
  enter_line(tab, [
    ("Left end", "5"), ("Right end", "6"), ("Left level", "1"), ("Right level", "1"),
  ])
  add_silt(tab, 2)
  expect headlines(tab) == [] and fits(tab)
  expect on_sheet == [
    "Topsoil lies on Pit fill 1.1 m Firm",
    "Topsoil lies on Sand 10.8 m Firm",
    "Topsoil fills a cut in Sand 0.1 m Doubtful",
    "Pit fill fills a cut in Clay 1.1 m Firm",
    "Sand lies on Clay 10.8 m Firm",
    "Sand fills a cut in Clay 0.1 m Doubtful",
    "Clay lies on Bedrock 12.0 m Firm",
    "Pit fill fills a cut in Sand Doubtful",
  ]
  expect can_mark == [true, false]
  expect contact_rows(tab)[5..] == [
    "Topsoil fills a cut in Sand 0.1 m Doubtful",
    "Sand fills a cut in Clay 0.1 m Doubtful",
    "Pit fill fills a cut in Sand Doubtful",
  ]
}

test "silt may lie against an upright wall, but the wall may not stand on the silt" {
  set_time_limit(120s)
  tab = open_tab("/")
  type_trench(tab, [
    ("Clay", "0, 1; 12, 1"),
    ("Wall", "4, 2; 5, 2"),
    ("Silt", "0, 1.5; 12, 1.5"),
    ("Topsoil", "0, 2.5; 12, 2.5"),
  ])
  tab.click("Save")
  add_silt(tab, 1)
  add_clip(tab, "A bank is raised")
  add_silt(tab, 2)
  expect headlines(tab) == [] and fits(tab)
  expect contact_rows(tab).last() == "Silt lies on Wall Doubtful"

  select(tab, "Topsoil settles")
  set_years(tab, 1100, 1200)
  select(tab, "Wall is raised")
  set_years(tab, 1000, 1030)
  expect headlines(tab) == ["Wall never meets the clay", "Wall has a contact that nobody found"]
}

test "a contact that was marked firm loses its mark when its columns no longer have it" {
  set_time_limit(120s)
  tab = open_tab("/")
  type_trench(tab, [("Wall", "3, 1; 4, 2; 5, 2"), ("Silt", "0, 1.5; 12, 1.5")])
  tab.type("Mark Silt lies on Wall", "firm")
  type_line(tab, "Top of layer 1", "4, 2; 5, 2")
  expect sheet_contacts(tab).last() == "Silt lies on Wall Doubtful"
  tab.click("Save")
  tab.reload()
  tab.click(css("#contacts th button", text: "Length"))
  expect contact_rows(tab).has("Silt lies on Wall Doubtful")
}

test "contacts that have no length come last, and the record puts the firm ones first" {
  set_time_limit(120s)
  sides: List<Text> = [
    "Silt lies on Wall Doubtful",
    "Silt fills a cut in Footing Doubtful",
    "Silt lies on a worn face of Footing Doubtful",
  ]
  tab = open_tab("/")
  type_trench(tab, [
    ("Footing", "4, 1, dug; 5, 1, worn"),
    ("Wall", "4, 2; 5, 2"),
    ("Silt", "0, 1.5; 12, 1.5"),
  ])
  expect sheet_contacts(tab)[..4] == [
    "Silt lies on Bedrock 10.9 m Firm",
    "Wall fills a cut in Footing 1.0 m Firm",
    "Wall lies on a worn face of Footing 0.1 m Doubtful",
    "Footing lies on Bedrock 1.1 m Firm",
  ]
  expect sheet_contacts(tab)[4..] == sides
  tab.click("Save")
  expect contact_rows(tab)[..4] == [
    "Silt lies on Bedrock 10.9 m Contradicted: Never meet",
    "Wall fills a cut in Footing 1.0 m Contradicted: Never meet",
    "Footing lies on Bedrock 1.1 m Contradicted: Never meet",
    "Wall lies on a worn face of Footing 0.1 m Doubtful",
  ]
  expect contact_rows(tab)[4..] == sides
  expect tab.texts(css("#contacts hgroup p")) == ["The story has 0 of these 3."]
}

test "a floor's clip slopes on past its upright end, and seals the finds that it reaches" {
  set_time_limit(120s)
  tab = open_tab("/")
  type_trench(tab, [
    ("Clay", "0, 1; 12, 1"), ("Floor", "4, 1.3; 8, 1.3"), ("Topsoil", "0, 2; 12, 2"),
  ])
  tab.click("Save")
  add_silt(tab, 3)
  paste_rows(tab, ["Coin, 890, Clay, 2.7, 0.8", "Bead, 890, Clay, 2.6, 0.8"])
  expect find_rows(tab)
    == ["Coin Clay 890 Contradicted: Sealed in 800", "Bead Clay 890 Sealed in 900"]
  expect headlines(tab) == ["Clay is sealed 90 years too soon"]
  expect culprits(tab) == ["Clay settles", "Floor settles"]
}

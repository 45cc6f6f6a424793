import test_tabs { css, open_tab }
import ../acting { open_story, use_story_menu }
import ../entering { type_layer, type_line, with_story }
import ../reading { contact_rows, find_rows, headlines, sheet_contacts }

with test_tabs

test "each find is listed with the year in which the story seals it" {
  tab = open_tab("/")
  expect find_rows(tab) == [
    "Clay tobacco pipe Brown silt 1610 Never sealed",
    "Dambadeniya coin Second bank 1270 Contradicted: Sealed in 1180",
    "Celadon dish Channel sand 1220 Contradicted: Sealed in 1180",
    "Chola copper coin Gray silt 1050 Contradicted: Sealed in 1010",
    "Changsha bowl First bank 830 Sealed in 1070",
    "Turquoise jar sherd Marsh clay 780 Sealed in 860",
  ]
}

test "each recorded contact is listed with what the story makes of it" {
  tab = open_tab("/")
  open_story(tab, "One great king")
  expect contact_rows(tab).map(row => row.replace(" Agrees", "")).sorted() == [
    "Brown silt lies on Channel sand",
    "Brown silt lies on Gray silt",
    "Brown silt lies on Second bank",
    "Brown silt lies on a worn face of Second bank",
    "Channel sand fills a cut in Gray silt",
    "Channel sand fills a cut in Marsh clay",
    "Channel sand lies on Gray silt",
    "First bank lies on Marsh clay",
    "Gray silt lies on First bank Contradicted: Never meet",
    "Gray silt lies on Marsh clay",
    "Marsh clay lies on Bedrock",
    "Second bank lies on First bank",
    "Second bank lies on Gray silt Contradicted: Wrong way up",
    "Second bank lies on Marsh clay",
  ]
  expect tab.texts(css("#contacts hgroup p")) == ["The story has 12 of these 14."]
}

test "a story without the drought has undisturbed faces where the wall has worn ones" {
  tab = open_tab("/")
  tab.click("The sluice")
  open_story(tab, "It never ran dry")
  expect tab.texts(css("#contacts .against")) == List.filled(3, "Contradicted: Face is undisturbed")
}

test "each trench's own story has all its contacts, down to the clay on the bedrock" {
  (trench, count) = each(("The east bank", 14), ("The sluice", 16), ("The breach", 21))
  tab = open_tab("/")
  tab.click(trench)
  use_story_menu(tab, "Show a story that fits")
  expect tab.has_text(css(".agreement"), "all {count} recorded contacts")
  listed = contact_rows(tab)
  expect listed.size == count and listed.last() == "Marsh clay lies on Bedrock Agrees"
}

test "a measured trench lists its lengths, and leaves a doubtful contact out of the totals" {
  tab = with_story()
  expect contact_rows(tab) == [
    "Topsoil lies on Ditch fill 3.9 m Agrees",
    "Topsoil lies on Blue clay 8.0 m Agrees",
    "Ditch fill fills a cut in Blue clay 3.9 m Agrees",
    "Blue clay lies on Bedrock 12.0 m Agrees",
    "Topsoil fills a cut in Blue clay 0.1 m Doubtful",
  ]
  expect tab.texts(css("#contacts hgroup p")) == ["The story has 4 of these 4."]
  expect tab.has_text(css(".agreement"), "all 4 recorded contacts, and there are no finds")
  tab.click("The sluice")
  expect tab.count(css("#contacts th")) == 4
}

test "every contact can be reached, however many a wall has" {
  set_time_limit(120s)
  tab = open_tab("/")
  tab.click("New trench")
  tab.type("Title", "Floors")
  type_line(tab, "Bedrock’s line", "0 0; 3 0")
  for number in 1..=10 {
    top = F64(number) / 10.0
    type_layer(tab, number, "Floor {number}", "0 {top}; 1 {top} dug; 2 {top} worn; 3 {top} worn")
  }

  expect tab.count(css("dialog tbody tr")) == 25
  tab.click(css("dialog [aria-label='Next page']"))
  expect tab.count(css("dialog tbody tr")) == 3
  tab.click("Save")
  tab.click("Next page")
  expect contact_rows(tab).size == 3
  expect tab.texts(css("#contacts hgroup p")) == ["The story has 0 of these 28."]
}

test "a mark changes how a contact counts and where the record lists it, but not the sheet's order" {
  set_time_limit(120s)
  tab = with_story()
  tab.click("Edit trench")
  tab.type("Mark Topsoil lies on Ditch fill", "doubtful")
  tab.type("Mark Topsoil fills a cut in Blue clay", "firm")
  expect sheet_contacts(tab) == [
    "Topsoil lies on Ditch fill 3.9 m Doubtful",
    "Topsoil lies on Blue clay 8.0 m Firm",
    "Topsoil fills a cut in Blue clay 0.1 m Firm",
    "Ditch fill fills a cut in Blue clay 3.9 m Firm",
    "Blue clay lies on Bedrock 12.0 m Firm",
  ]
  tab.click("Save")
  expect headlines(tab) == ["Topsoil lies on the wrong kind of face"]
  expect tab.texts(css("#contacts hgroup p")) == ["The story has 3 of these 4."]
  expect contact_rows(tab) == [
    "Topsoil lies on Blue clay 8.0 m Agrees",
    "Topsoil fills a cut in Blue clay 0.1 m Contradicted: Face is undisturbed",
    "Ditch fill fills a cut in Blue clay 3.9 m Agrees",
    "Blue clay lies on Bedrock 12.0 m Agrees",
    "Topsoil lies on Ditch fill 3.9 m Doubtful",
  ]
}

test "a notebook that was saved before finds could be older than the timeline loses nothing" {
  saved = [
    `{"stories":[{"id":0,"trench":"east_bank","account":{"title":"Mine","argument":"","clips":[`,
    `{"work":{"silt":"marsh_clay"},"span":{"start":720,"end":820},`,
    `"line":{"left":{"x":0,"height":1200},"right":{"x":24000,"height":1350}},"name":""}]}},`,
    `{"id":3,"trench":"sluice","account":{"title":"Mine","argument":"","clips":[]}},`,
    `{"id":6,"trench":"breach","account":{"title":"Mine","argument":"","clips":[]}}],`,
    `"finds":[{"trench":"east_bank","find":{"name":"Ring","layer":"gray_silt",`,
    `"at":{"x":12000,"height":2000},"made":700}}],"next_id":9}`,
  ].join("")
  expect Notebook.from_saved(saved).map(notebook => json.encode(notebook)) == saved
}

test "a saved notebook can't be read if one of its trenches breaks a rule" {
  notebook = with_north_cut()
  text = json.encode(notebook)
  expect Notebook.from_saved(text) == notebook
  for (before, after) in [
    (`"x":6000,"height":1200`, `"x":6000,"height":2000`),
    (`"silt":{"own":2}`, `"silt":{"own":3}`),
    (`"silt":{"own":2}`, `"silt":"marsh_clay"`),
    (`"silt":"lotus_peat"`, `"silt":{"own":2}`),
    (`"trench":{"own":0},"find"`, `"trench":"sluice","find"`),
    (`"trench":{"own":0},"account"`, `"trench":{"own":1},"account"`),
    ("Topsoil", "Blue clay"),
    (`"next_trench":1`, `"next_trench":0`),
  ] {
    expect (before, text.contains(before), Notebook.from_saved(text.replace(before, after)) is none)
      == (before, true, true)
  }
}

import ../trenches/invented { Invented }

test "every layer of every trench has its name inside it" {
  for trench in Invented.all {
    record = trench.record()
    for layer in trench.layers() {
      Label { at, .. } = label_for(layer, record) else panic("there's no room for a name")
      expect record.wall[at.column()].patch_at(at.height)?.layer == layer
    }
  }
}

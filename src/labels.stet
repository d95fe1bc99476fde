// What a broker sees each insurer on a panel as. Anyone may choose any name, so a name alone may
// not say who is meant.

pub data Named { name: Text, address: Text }

pub fn labels_of(panel: [Named]) -> List<Text> {
  claim result.size == panel.size

  // Sign-in gives no two accounts one address, and allows no space in one.
  claim if panel.all_distinct(it => it.address) and panel.all(it => not it.address.has(' ')) {
    result.all_distinct(it => it)
  }

  panel.map(it => it.name)
}

import quoting { Fault }

pub type Decoded = text(Text) | fault(Fault)

// Every text that's made of at most `count` of the parts.
pub fn joinings(count: Size, parts: [Str]) -> List<Text> {
  var texts: List<Text> = [""]
  for _ in 0..count {
    texts = [""] + texts.flat_map(text => parts.map(part => text + part))
  }

  texts
}

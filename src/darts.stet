// An edge, taken in one of its two directions. A dart also stands for the end of the edge that it
// leaves from, and for the side of the edge that's on its right.
pub data Dart { edge: Size, is_backward: Bool }

Dart is Shown {
  fn text(self) -> Text {
    "{if @is_backward { "backward" } else { "forward" }}({@edge})"
  }
}

pub fn Dart.forward(edge: Size) -> Dart { Dart { edge, is_backward: false } }

pub fn Dart.backward(edge: Size) -> Dart { Dart { edge, is_backward: true } }

pub fn Dart.reversed(self) -> Dart {
  claim result.edge == @edge and result != self

  Dart { edge: @edge, is_backward: not @is_backward }
}

// Numbers the darts from 0 with no gaps, for a list that has an item for each.
pub fn Dart.index(self) -> Int { 2 * @edge + Int(@is_backward) }

pub fn Dart.at_index(index: Size) -> Dart {
  claim result.index() == index

  Dart { edge: index / 2, is_backward: index % 2 == 1 }
}

// A sheet's content, apart from how it's laid out, which is in text_layout and html_layout.

pub data Page { office: Text, title: Text, blocks: List<Block> }

pub type Block =
  | heading(Text)
  | paragraph(Text)
  | point(marker: Marker, text: Text, details: List<Detail>)
  | answer_boxes
  | answer_lines

// A detail that's to be copied stays on one line, since half of it could mean something else.
pub type Detail = prose(Text) | to_copy(Text)

pub type Marker = checkbox | bullet | number(Int)

// Holds what a core has to print, until its turn comes.

// Smaller pages are slower to write to a file, and larger ones take more memory.
const page_bytes = 1 << 17

// A page is for standard output, and a complaint for standard error.
pub type Part = page(List<u8>) | complaint(Text)

pub type Printout { parts: List<Part> = [], page: List<u8> = [] }

pub fn Printout.new() -> Printout { Printout {} }

pub fn Printout.add(edit self, text: [u8]) {
  @make_room(text.size)
  @page.extend(text)
}

// Adds `size` bytes, which `write` fills in. It may scribble on `margin` more bytes after those.
pub inline fn Printout.add_in_place(edit self, size: Size, margin: Size, write: fn(edit [u8])) {
  @make_room(size + margin)
  from = @page.size
  @page.grow_by(size + margin, 0)
  write(edit @page[from..])
  @page.truncate(from + size)
}

pub fn Printout.complain(edit self, take message: Text) {
  @turn_page()
  @parts.push(:complaint(message))
}

// A short page stays small, and anything larger than a page gets one to itself.
fn Printout.make_room(edit self, size: Size) {
  if @page.size + size > page_bytes { @turn_page() }
  if @page.size + size > page_bytes / 64 { @page.reserve_exact(max(page_bytes - @page.size, size)) }
}

fn Printout.turn_page(edit self) {
  if not @page.is_empty() { @parts.push(:page(@page.take())) }
}

pub fn Printout.finish(take self) -> List<Part> {
  var printout = self
  printout.turn_page()
  take printout.parts
}

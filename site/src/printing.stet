// This makes one PDF of a whole stack.
import browser
import worker
import ./batch { Batch }
import ./desk
import ./pdf

pub data PageCount { done: Int, total: Int }

// This is none unless a PDF is being made.
pub var progress: PageCount? = none

pub action save_all() {
  skip if running

  on_exit(() => @progress = none)
  pages = await pages_of(desk.batch()) else return
  Files.download(Files.from_bytes("cards.pdf", "application/pdf", pdf.document(pages)))
}

// This is none if any card is held up.
fn pages_of(batch: Batch) -> List<List<u8>>? {
  var pages = List<List<u8>>()
  for card in 0..batch.stack.size() {
    @progress = PageCount { done: card, total: batch.stack.size() }

    // A worker draws it, so that the page can still be used, unless its script can't be loaded.
    page = (await worker.run(() => batch.page(card))) else batch.page(card)
    pages.push(await compressed(try page))
  }

  pages
}

fn compressed(page: Str) -> List<u8> {
  stream = Blob([page]).stream().pipe_through(CompressionStream(:deflate))
  (await Response(stream).array_buffer()).list()
}

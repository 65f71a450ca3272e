// All that the server knows about one editor, and what each of its requests does.
import ./dictionary { Dictionary }
import ./protocol { Loaded, Reply, Request }

pub type Session { dictionary: Dictionary? = none }

pub fn Session.new() -> Session { Session {} }

pub fn Session.handle(edit self, take request: Request) -> Reply {
  match take request {
    :dictionary(upload) => {
      @dictionary = Dictionary(upload.stems.map(stem => stem.word.char_list()))
      :loaded(Loaded { stems: upload.stems.size })
    }
  }
}

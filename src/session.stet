// All that the server knows about one editor, and what each of its requests does.
import ./dictionary { Dictionary }
import ./protocol { Loaded, Reply, Request }
import ./upload

pub type Session { dictionary: Dictionary? = none }

pub fn Session.new() -> Session { Session {} }

pub fn Session.handle(edit self, take request: Request) -> Reply {
  match take request {
    :dictionary(uploaded) => {
      @dictionary = upload.load(uploaded) catch refusal { return :error(refusal) }
      :loaded(Loaded { stems: uploaded.stems.size })
    }
  }
}

// The edits of a session, each checked against the document that it applies to.
import ./rope { Change, changed }
import ./runs { AuthorId, Character, Run, has_no_repeats }

// An edit as the log states it, which may not fit the document.
pub type Operation =
  | insert(at: Size, text: Text)
  | delete(at: Size, length: Size)
  | move(at: Size, length: Size, to: Size)

// Version n is the document after the first n edits.
pub type Version = Size where it >= 1

pub data Edit { time: Moment, author: AuthorId, change: Change, length_after: Size }

// `typed` has all that the author ever inserted, so a character's serial number is its index there.
pub data Author { name: Text, typed: List<Char> }

pub data PastTheEnd { reaches: Int, document_length: Size }

PastTheEnd is Shown {
  fn text(self) -> LogLine {
    "the edit reaches position {@reaches}, but the document ends at {@document_length}"
  }
}

pub type EditLog {
  pub readonly edits: List<Edit> = [],
  pub readonly authors: List<Author> = [],
  ids: Map<Text, AuthorId> = Map(),
}
  claim every i in 0..@edits.size { @edits[i].change.fits(replayed(@edits[..i]).size) }
  claim every i in 0..@edits.size { @edits[i].length_after == replayed(@edits[..i + 1]).size }
  // No two insertions share a character, so text that's typed again can't pass for the old text.
  claim every i in 0..@edits.size {
    every j in 0..i {
      if @edits[i].change is :insert(_, later) and @edits[j].change is :insert(_, earlier) {
        later.author != earlier.author or earlier.start + earlier.length <= later.start
      }
    }
  }
  claim every entry in @edits {
    if entry.change is :insert(_, run) {
      run.author == entry.author
        and run.author < @authors.size
        and run.start + run.length <= @authors[run.author].typed.size
    }
  }
  claim every entry in @edits { entry.author < @authors.size }
  // Each name has one author, so nobody's text is split between two, or credited to someone else.
  claim every j in 0..@authors.size {
    every i in 0..j { @authors[i].name != @authors[j].name }
  }
  claim every id, author in @authors { @ids.get(author.name) == id }
  claim every name, id in @ids { id < @authors.size and @authors[id].name == name }

// The document after these edits, starting from an empty one.
pub spec fn replayed(edits: [Edit]) -> [Character] {
  last = edits.last() else return []
  changed(replayed(edits[..edits.size - 1]), last.change)
}

// Whether this edit inserted the character, and is by the author that the character is credited to.
pub spec fn Edit.typed(self, character: Character) -> Bool {
  @change is :insert(_, run) and run.holds(character) and @author == character.author
}

// Whatever was moved, each character of a version is there once, and has the author who typed it.
pub proof fn characters_keep_their_identity(log: EditLog, version: Int) {
  require 0 <= version <= log.edits.size

  spec document = replayed(log.edits[..version])
  claim has_no_repeats(document)
  claim every character in document {
    any i in 0..version { log.edits[i].typed(character) }
  }

  if version > 0 {
    characters_keep_their_identity(log, version - 1)
    spec before = replayed(log.edits[..version - 1])
    spec change = log.edits[version - 1].change
    prove document == changed(before, change)

    // The characters so far came from earlier insertions, which share none with this one.
    prove if change is :insert(_, run) {
      every character in before { not run.holds(character) }
    }

    // So this change can't repeat a character,
    rope.change_repeats_nothing(before, change)

    // and any that it adds are its own author's.
    rope.change_invents_nothing(before, change)
  }
}

// Whether the operation stays inside a document of this many characters.
pub spec fn Operation.fits(self, size: Int) -> Bool {
  match self {
    :insert(at, _) => at <= size
    :delete(at, length) => Change.delete(at, length).fits(size)
    :move(at, length, to) => Change.move(at, length, to).fits(size)
  }
}

// Whether the stored edit is this operation, made at this time by the author of this name.
pub spec fn Edit.records(
  self,
  time: Moment,
  name: Str,
  operation: Operation,
  authors: [Author],
) -> Bool {
  author = authors.get(@author) else return false
  @time == time and author.name == name and match operation {
    :insert(at, text) => @change is :insert(place, run)
      and place == at
      and run.author == @author
      and run.start + run.length <= author.typed.size
      and author.typed[run.start..run.start + run.length] == text.char_list()
    :delete(at, length) => @change == :delete(at, length)
    :move(at, length, to) => @change == :move(at, length, to)
  }
}

pub fn EditLog.new() -> EditLog {
  claim result.edits.is_empty() and result.authors.is_empty()

  EditLog {}
}

// The length of the document after the last edit.
pub fn EditLog.length(self) -> Size {
  claim result == replayed(@edits).size

  @edits.last()?.length_after else 0
}

pub fn EditLog.add(edit self, time: Moment, name: Str, operation: Operation) {
  claim succeeds == operation.fits(replayed(old @edits).size)
  claim if fails { identical(self, old self) }
  claim if succeeds {
    @edits.size == old @edits.size + 1 and (old @edits).is_prefix_of(@edits)
  }

  claim if succeeds {
    @edits[@edits.size - 1].records(time, name, operation, @authors)
  }

  // The earlier edits keep their meaning: no author is renamed, and no letter is changed.
  claim old @authors.size <= @authors.size and every id, author in old @authors {
    @authors[id].name == author.name and author.typed.is_prefix_of(@authors[id].typed)
  }

  // An author is only added for a new name, and is only credited with what they've inserted.
  claim if succeeds {
    @authors.size
      == old @authors.size + if (old @authors).any(it => it.name == name) { 0 } else { 1 }
  }

  claim if succeeds {
    every id, author in @authors {
      author.typed.size
        == ((old @authors).get(id)?.typed.size else 0)
          + if author.name == name and operation is :insert(_, text) {
            text.char_list().size
          } else {
            0
          }
    }
  }

  length = @length()
  if operation.reach() > length {
    fail PastTheEnd { reaches: operation.reach(), document_length: length }
  }

  author = @ids.get_or_insert(name, @authors.size)
  if author == @authors.size { @authors.push(Author { name, typed: [] }) }

  (change, length_after) = match operation {
    :insert(at, text) => {
      letters = text.char_list()
      run = Run { author, start: @authors[author].typed.size, length: letters.size }
      @authors[author].typed.extend(letters)
      (Change.insert(at, run), length + run.length)
    }
    :delete(at, count) => (Change.delete(at, count), length - count)
    :move(at, count, to) => (Change.move(at, count, to), length)
  }

  @edits.push(Edit { time, author, change, length_after })
}

pub fn EditLog.names(self) -> List<Text> { @authors.map(author => author.name) }

pub fn EditLog.letters(self, run: Run) -> [Char] {
  @authors[run.author].typed[run.start..run.end()]
}

// The furthest position in the document that the operation needs.
pub fn Operation.reach(self) -> Int {
  match self {
    :insert(at, _) => at
    :delete(at, length) => at + length
    :move(at, length, to) => max(at, to) + length
  }
}

// Writing the book to its file.
part of app

// The screen changes only once the file has.
fn App.save(edit self, next: Frozen<Book>) {
  claim if succeeds { identical(@book, next) }

  @file.save(next.value) catch e {
    is_a_change = @book.value != next.value
    @read_changes() catch unreadable { fail Refused { message: "Couldn't save: {unreadable}" } }
    if e is Outdated(_) {
      fail Refused {
        message: "Not saved, as someone else has just changed the book. Look, and try again.",
      }
    }

    // A save can fail once the new file is in place, and then it mustn't be tried again.
    if is_a_change and @book.value == next.value {
      @dialog = none
      fail Refused { message: "That's done, but a power cut may lose it: {e}" }
    }

    fail Refused { message: "Couldn't save: {e}" }
  }

  @adopt(next)
}

// If the file has been deleted, this may be the only copy of the book.
pub fn App.recreate_file(edit self) {
  @file.recreate(@book.value) catch e {
    if e is Outdated(_) {
      return @complain("The file is there, so nothing was written.")
    }

    return @complain("Couldn't save: {e}")
  }

  @message = :done("Wrote the file again, from this screen.")
}

// Shows a book that's now in the file.
fn App.adopt(edit self, next: Frozen<Book>) {
  claim identical(self, App {
    ..old self,
    book: next,
    cursor: @cursor,
    challenge_row: @challenge_row,
  })

  @cursor.carry_over(@book.value, next.value)
  @challenge_row = same_row(@challenge_row, @book.challengers(), next.challengers())
  @book = next
}

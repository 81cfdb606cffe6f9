// Matches a piece that has arrived in a family's bag to an item that was sent.

// What the office could read on the piece: the number on its label, or else its code and perhaps
// whose it is.
pub type Clue = label(Int) | code(Text, Int?)

// An item of the family's that hasn't been returned. `has_landed` is whether the mail could have
// delivered it by the day of the arrival, and `could_have_left` is whether the plane that brought
// this bag could have picked it up.
pub data Awaited { id: Int, child_id: Int, code: Text, has_landed: Bool, could_have_left: Bool }

pub type Match = item(Int) | not_awaited | ambiguous

// A label settles it, even against the timetable, since someone may have driven to town. A code
// alone could be from an older copy, so it doesn't fit one that's still on its way out.
fn Awaited.fits(self, clue: Clue) -> Bool {
  match clue {
    :label(id) => @id == id
    :code(code, child_id) =>
      @has_landed and @code == code and (child_id is none or child_id == @child_id)
  }
}

// A child may have been sent a piece more than once. Then it's the newest copy that the bag's plane
// could have picked up, or else the newest that fits.
pub fn find_match(clue: Clue, awaited: [Awaited]) -> Match {
  // The item is what the office described, and a piece that two children could have sent is left
  // for a person to decide.
  claim if result is :item(id) and clue is :label(label) {
    id == label and awaited.any(item => item.id == id)
  }

  claim if result is :item(id) and clue is :code(code, named) {
    any found in awaited {
      found.id == id and found.code == code and found.has_landed and match named {
        some(child_id) => found.child_id == child_id
        none => every other in awaited {
          if other.code == code and other.has_landed { other.child_id == found.child_id }
        }
      }
    }
  }

  // A copy that's still at the station, as far as the mail goes, is never credited in place of one
  // that could have come.
  claim if result is :item(id) and clue is :code(code, named) {
    every flown in awaited {
      if flown.code == code
          and flown.has_landed
          and flown.could_have_left
          and (named is none or named == flown.child_id) {
        awaited.any(item => item.id == id and item.could_have_left)
      }
    }
  }

  // A piece is left unmatched only if nothing fits it, or two children's items do.
  claim (result is :not_awaited) == not awaited.any(item => item.fits(clue))
  claim if result is :ambiguous {
    any one in awaited {
      any other in awaited {
        one.fits(clue) and other.fits(clue) and one.child_id != other.child_id
      }
    }
  }

  fitting = awaited.filter(item => item.fits(clue))
  best = fitting.max_by(item => (item.could_have_left, item.id)) else return :not_awaited
  if fitting.any(item => item.child_id != best.child_id) { :ambiguous } else { :item(best.id) }
}

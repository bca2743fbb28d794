// Lemmas about taking edits in.
part of passage

// A lone edit of the agreed wording would have waited, if it had a line to withhold.
proof fn lone_edit_leaks_nothing(
  passage: Passage,
  agreed: Wording,
  copies: [Sighting],
  standings: [Standing],
) {
  require passage.agreed == agreed and standings.size == copies.size
  require passage.withheld_from_edits(copies, standings) returns _
  require every at, followed in trail.follow(passage.trails, copies) {
    if standings[at] is :edited(base) and base == agreed {
      every line in lines_in(copies[at].wording) {
        not passage.withheld_from(followed, copies[at].wording).has(line)
      }
    }
  }

  spec made = edits_among(copies, standings)
  claim if made.size == 1 and made[0].base == agreed {
    every line in lines_in(made[0].wording) {
      not passage.withheld_from_edits(copies, standings).has(line)
    }
  }
}

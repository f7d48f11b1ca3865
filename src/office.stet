// The office's rules: its caveats in their fixed order, and its sensitive terms.
import json { Json }
import ./markings { Caveat, Level }
import ./terms { Term, TermList }

pub data Office { caveats: List<Caveat>, terms: TermList }

// The rules as the office's file has them. Neither list has a default, so that leaving one out by
// mistake can't turn a check off.
data OfficeFile is Json { caveats: List<CaveatEntry>, terms: List<TermEntry> }
data CaveatEntry is Json { name: Text, short: Text? }
data TermEntry is Json { term: Text, level: Text }

pub data Invalid { reason: Text }

fn read_caveats(entries: [CaveatEntry]) -> List<Caveat> {
  claim if succeeds {
    result.size == entries.size and every at, caveat in result {
      caveat.name == entries[at].name and caveat.short == entries[at].short
    }
  }

  var taken = Set<Text>()
  for entry in entries {
    var names: List<Text> = [entry.name]
    if entry.short is some(short) { names.push_unique(short) }
    for name in names {
      if not markings.is_caveat_name(name) {
        fail Invalid {
          reason: "the caveat {json.quote(name)} has to be made of capitals, digits, hyphens, commas and inner spaces",
        }
      }

      if not taken.add(name) { fail Invalid { reason: "two caveats are called {name}" } }
    }
  }

  entries.map(entry => Caveat { name: entry.name, short: entry.short })
}

fn read_terms(entries: [TermEntry]) -> TermList {
  listed = entries.map(entry => {
    level = Level.from_short(entry.level)
      else fail Invalid { reason: "the level of {json.quote(entry.term)} has to be U, C, S or TS" }
    Term { text: entry.term, level }
  })

  TermList.new(listed) catch terms.BadList(problem) {
    fail Invalid {
      reason: match problem {
        :has_no_words(term) => "the term {json.quote(term)} has no letters or digits"
        :too_large => "the list of terms is too large to search"
      },
    }
  }
}

pub fn Office.parse(contents: [u8]) -> Office {
  file = json.decode_strict<OfficeFile>(contents) catch e { fail Invalid { reason: "{e}" } }
  Office { caveats: read_caveats(file.caveats), terms: read_terms(file.terms) }
}

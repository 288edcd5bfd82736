// What the manager says about the election, the room and the pace of work.
import json { Json }
import unicode
import ./limits { MaxHours }
import ./steps { PerStep }

pub type Affiliation = Text where 1 <= it.size <= 100

pub type Affiliations = List<Affiliation>
  where 2 <= it.size <= 100 and are_distinct(it), "must be 2 to 100 different names"

pub type NoticeHours = Int where 1 <= it <= 8_760
pub type TableCount = Int where 1 <= it <= 100
pub type PlaceCount = Int where 1 <= it <= 200
pub type HourlyRate = Int where 1 <= it <= 100_000
pub type PerThousand = Int where 0 <= it <= 1_000

// How many envelopes one table handles at a step, and what share it's expected to set aside.
pub data Speed { per_table_hour: HourlyRate, set_aside_per_thousand: PerThousand = 0 }

pub data Election {
  counting_starts_at: Moment,
  notice_hours: NoticeHours,
  tables: TableCount,
  observer_places: PlaceCount,
  affiliations: Affiliations,
  speeds: PerStep<Speed>,
  max_hours: MaxHours? = none,
}

pub Election is Json

pub fn Election.notice(self) -> Duration { 1h * @notice_hours }

// Two spellings of one affiliation would pass for a mixed pair. This is the rule for new settings.
// It isn't part of `Affiliations`, since an election that was saved without it still has to open.
pub fn Election.tells_affiliations_apart(self) -> Bool {
  keys = @affiliations.map(name => look_of(name))
  not keys.has("") and Set.of(keys).size == keys.size
}

// Listed affiliations differ if they're spelled differently. But a removed worker stays seated at a
// running session, under one that may since have left the list and come back with a new spelling.
pub fn Election.tells_apart(self, one: Str, other: Str) -> Bool {
  are_listed = [one, other].all(name => @affiliations.any(listed => listed == name))
  one != other and (are_listed or look_of(one) != look_of(other))
}

// It's the same for names that look alike.
fn look_of(name: Str) -> Text { unicode.name_key(visible_part(name)) }

fn visible_part(name: Str) -> Text {
  var visible = ""
  for char in name.chars {
    if not char.is_space() and not unicode.is_default_ignorable(char) { visible.push_char(char) }
  }

  visible
}

// The weaker rule that every saved list keeps.
fn are_distinct(names: [Affiliation]) -> Bool {
  keys = names.map(name => unicode.name_key(name))
  not keys.has("") and Set.of(keys).size == names.size
}

expect are_distinct(["Red", "Blue"])
expect not are_distinct(["Red", each("red", " RED ", " ")])

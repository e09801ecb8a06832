// What a reader returns.

// A way of understanding a text.
pub table Meaning  | description: Str {
  part_to_part     | "part to part"
  part_to_whole    | "part to whole"
  odds_against     | "odds against"
  odds_in_favor    | "odds in favor"
  odds_on          | "odds on"
  scale            | "a scale"
  in_its_unit      | "in its own unit"
  as_percent       | "in percent"
  as_fraction      | "as a fraction of one"
  relative_change  | "a relative change"
  change_in_points | "a change in points"
}

pub data Reading<T: Owned> {
  value: T,
  meaning: Meaning,

  // What else the writer could have meant. None of these equals `value`.
  rivals: List<Rival<T>> = [],

  // The name of each part, in order and in lower case. In a mix, such as "1 part cement to 4
  // parts", it's "" where there's none. For any other text with no names, the list is empty.
  names: List<Text> = [],
}

pub data Rival<T: Owned> { value: T, meaning: Meaning }

// Converts the value and its rivals to another kind of proportion.
pub fn Reading.map<T: Owned, U: Owned>(self, convert: fn(T) -> U) -> Reading<U> {
  Reading {
    value: convert(@value),
    meaning: @meaning,
    rivals: @rivals.map(rival => Rival { value: convert(rival.value), meaning: rival.meaning }),
    names: @names,
  }
}

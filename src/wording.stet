// The words that references are made of, and the role of each.
import ./accents { without_accents }
import ./glance { Glancer, is_one_word }
import ./labels { Rank }
import ./lexer
import ./phrases { Pattern, Phrase, Prefixes, same_spelling_same_slot, slot_count }
import ./search { Opening, case_bit }

// A wording file may give phrases the open roles, which french.wording explains.
pub table Role | is_open: Bool {
  singular     | true
  plural       | true
  abbreviation | true
  link         | true
  back_link    | true
  own          | true
  document     | true
  aside        | true
  unit         | true
  ordinary     | true
  present      | false  // "présent", in a text other than the rulebook
  // The rest of the phrases are in `grammar`.
  through      | false
  also         | false
  otherwise    | false
  determiner   | false
  possessive   | false
  vague        | false
  first        | false
  suffix       | false
  struck       | false
  marker       | false
  // These go by a token's shape.
  number       | false  // only digits
  figure       | false  // 12-1, 5,5 or 1 000
  initials     | false  // A, IV, b or L.
  latin        | false  // a word that looks like a suffix, but isn't a known one
  comma        | false
  dash         | false
  open_round   | false
  close_round  | false
  open_square  | false
  stop         | false  // other punctuation, a blank line or the end of the text
}

// What a revision writes after the keyword of a reference that someone has to check.
pub const marker = "[à vérifier]"

// With a numeral and a colon, one of these starts a title.
pub const subdivisions = title_spellings(["paragraphe", "sous-paragraphe", "sous-chapitre"])

// The asides that are about whole articles. Any other, in french.wording or in a user's file, names
// a part of one. They're listed here because a wording file has no way to say which is which.
pub const qualifiers: List<Text> = [
  "inclus", "modifié", "modifiés", "précité", "précités", "susvisé", "susvisés", "nouveau",
  "nouveaux", "ci-dessus", "ci-dessous", "ci-après", "er", "ᵉʳ", "préc.", "mod.", "modif.", "nouv.",
  "anc.",
]

// A title's words may be typed without their accents, and with any hyphen.
pub fn title_spellings(names: [Text]) -> List<Text> {
  var all = List<Text>()
  for name in names {
    for letters in [copy name, without_accents(name).utf8_lossy()] {
      for hyphen in ["-", "\u{2010}", "\u{2011}"] { all.push_unique(letters.replace("-", hyphen)) }
    }
  }

  all
}

// A revision writes some of these phrases and has to read them back, so their roles are fixed.
const grammar: List<(Role, List<Text>)> = [
  (:through, ["à", "a\u{300}", "jusqu'à"]),
  (:also, ["et"]),
  (:otherwise, ["ou", "et/ou", "ainsi que", "puis", "ni", "sauf"]),
  (:determiner, ["le", "la", "l'", "les", "au", "aux", "de", "par", "dans", "ainsi qu'"]),
  (:possessive, ["son", "ses", "leur", "leurs"]),
  (:vague, ["et suivant", "et suivants", "et les suivants", "et suiv.", "et s.", "et ss", "ss"]),
  (:vague, ["et seq.", "et sq.", "sq.", "et sqq.", "sqq.", "exclu", "exclus", "ancien", "anciens"]),
  (:vague, ["non compris", "non-compris", "non inclus", "non-inclus"]),
  (:first, ["premier"]),
  (:struck, ["supprimé]", "supprimés]"]),
  (:marker, [marker]),
]

pub type Wording {
  buckets: List<List<Phrase>>,  // by `bucket_of` a phrase's first byte, and then longest first
  slots: List<List<Phrase>>,    // the same phrases, by a hash of their first words
  pub readonly glancer: Glancer = Glancer(),
  pub readonly short_keywords: List<ShortKeyword> = [],  // longest first
  pub readonly openings: List<Opening> = [],             // of the keywords
  pub readonly divisions: List<Phrase> = [],
  pub readonly own_documents: List<Phrase> = [],  // the rulebook's names, if they're recast as such
  pub readonly line_openings: Prefixes = Prefixes(subdivisions),  // and the keywords and divisions
  pub readonly keyword_openings: Prefixes = Prefixes(),
  pub readonly name_openings: Prefixes = Prefixes(),   // of other documents' names
  pub readonly inner_openings: Prefixes = Prefixes(),  // of the words that don't start a phrase
}
  claim @buckets.size == 256, @slots.size == slot_count

  // The buckets and the slots have the same phrases.
  claim every byte, bucket in @buckets {
    is_longest_first(bucket) and every phrase in bucket {
      phrase.spelling.first() is some(first)
        and first == byte
        and phrase.slot < slot_count
        and @slots[phrase.slot].has(phrase)
    }
  }

  claim every slot, listed in @slots {
    is_longest_first(listed) and every phrase in listed {
      phrase.slot == slot and phrase.spelling.first() is some(first) and @buckets[first].has(phrase)
    }
  }

  claim every bucket in @buckets {
    every phrase in bucket { is_fit(phrase) }
  }

  // The glancer knows of every phrase, and of no other.
  claim every slot, listed in @slots {
    (every phrase in listed { @glancer.knows(phrase) })
      and (not @glancer.has_word_in(slot) or any phrase in listed { is_one_word(phrase) })
  }

  // The short keywords are among the phrases, and there are none unless the rest suit them.
  claim @short_keywords.size == 0 or suit_usual_lists(@buckets)
  claim every keyword in @short_keywords { is_keyword_in(@buckets, keyword) }

spec fn is_keyword_in(buckets: [List<Phrase>], keyword: ShortKeyword) -> Bool {
  any bucket in buckets {
    any phrase in bucket { keyword.is_for(phrase) }
  }
}

pub spec fn ShortKeyword.is_for(self, phrase: Phrase) -> Bool {
  @role == phrase.role
    and @role.is_keyword()
    and phrase.rank == 0
    and @size == phrase.spelling.size
    and @pattern == phrase.exact[0]
}

// No phrase has a digit or starts with a comma, and "et" and "à" are the joints that they should
// be.
spec fn suit_usual_lists(buckets: [List<Phrase>]) -> Bool {
  buckets.size == 256
    and (every bucket in buckets {
      every phrase in bucket {
        every byte in phrase.spelling { byte is not '0'..='9' }
      }
    })
    and buckets[','].size == 0
    and (any phrase in buckets['e'] { phrase.is_word("et", :also) })
    and any phrase in buckets[0xc3] { phrase.is_word("à", :through) }
}

pub spec fn Wording.suits_usual_lists(self) -> Bool { suit_usual_lists(@buckets) }

pub spec fn Wording.all_buckets(self) -> [List<Phrase>] { @buckets }

pub spec fn Wording.has(self, phrase: Phrase) -> Bool {
  phrase.spelling.first() is some(first) and @buckets[first].has(phrase)
}

// What the shortcuts take for granted of the roles that a wording file can't give.
pub fn is_fit(phrase: Phrase) -> Bool {
  match phrase.role {
    :number => false
    :suffix => phrase.rank > 0
    :singular | :plural | :abbreviation => phrase.rank == 0
    :possessive | :vague => phrase.spelling is not ['a', 'u', 'x', ..] | ['l' | 'd', 'e', 's', ..]
    else => true
  }
}

// No spelling is listed twice, either.
pub spec fn is_longest_first(phrases: [Phrase]) -> Bool {
  every later in 0..phrases.size {
    every earlier in 0..later {
      phrases[earlier].spelling.size >= phrases[later].spelling.size
        and phrases[earlier].spelling != phrases[later].spelling
    }
  }
}

pub spec fn Wording.bucket_for(self, byte: u8) -> [Phrase] { @buckets[byte.lower_ascii()] }

pub spec fn Wording.listed_in(self, slot: Int) -> [Phrase] {
  if 0 <= slot < slot_count { @slots[slot] } else { [] }
}

pub type ShortSize = u8 where it <= 8

// A keyword of up to eight bytes, which is surely the token wherever digits follow it, and starts
// no division's title there.
pub data ShortKeyword { pattern: Pattern, size: ShortSize, role: Role }

pub data BadWording { line: Int, reason: Text }

const french_lines: [u8] = embed "french.wording"

pub fn Wording.french() -> Wording {
  var wording = Wording {
    buckets: List.filled(256, List<Phrase>()),
    slots: List.filled(slot_count, List<Phrase>()),
  }

  for (role, spellings) in grammar {
    for phrase in spellings { wording.put(Phrase(phrase, role)) }
  }

  for rank in 1..labels.suffixes.size {
    wording.put(Phrase(labels.suffixes[rank], :suffix, u8(rank)))
  }

  for (suffix, rank) in labels.other_spellings { wording.put(Phrase(suffix, :suffix, rank)) }
  for phrase in qualifiers { wording.put(Phrase(phrase, :aside)) }

  wording.add_lines(french_lines.utf8_lossy()) catch _ { panic("french.wording is well formed") }
  wording
}

// Adds the lines of a wording file. A phrase that's already known takes its new role.
pub fn Wording.add_lines(edit self, lines: Str) {
  for index, whole_line in lines.trim_prefix("\u{feff}").lines() {
    line = with_plain_spaces(whole_line.cut('#').0)
    if line.is_empty() { continue }
    (name, some(spellings)) = line.cut(':')
      else fail BadWording { line: index + 1, reason: "expected ROLE: PHRASE, PHRASE…" }
    for phrase in spellings.split(',') {
      if @add(name.trim(), phrase.trim()) is some(reason) {
        fail BadWording { line: index + 1, reason }
      }
    }
  }

  @short_keywords = @find_short_keywords()
}

pub fn Wording.own_phrases(self) -> List<Phrase> {
  @buckets.flatten().filter(phrase => phrase.role is :own)
}

// The filter on names then lets through the rulebook's too.
pub fn Wording.recast(edit self, known: [Phrase], role: Role) {
  require role is :present | :document

  for phrase in @own_phrases() { @name_openings.add(phrase.spelling) }
  for phrase in known { @put(Phrase(phrase.spelling.utf8_lossy(), role)) }
  if role is :document { @own_documents.extend(known) }
  @short_keywords = @find_short_keywords()
}

fn Wording.find_short_keywords(self) -> List<ShortKeyword> {
  claim result.size == 0 or @suits_usual_lists()
  claim every keyword in result { is_keyword_in(@buckets, keyword) }

  all = @buckets.flatten()
  if (all + @divisions).any(phrase => phrase.spelling.any(byte => byte.is_digit())) { return [] }
  has_joints = @buckets[','].is_empty()
    and @buckets['e'].any(phrase => phrase.is_word("et", :also))
    and @buckets[0xc3].any(phrase => phrase.is_word("à", :through))
  if not has_joints { panic("a wording file can't change the joints") }
  all
    .filter(phrase => {
      phrase.role.is_keyword()
        and phrase.spelling.size <= 8
        and not phrase.has_other_forms
        and not @divisions.any(division => phrase.spelling.starts_with(division.spelling))
    })
    .map(phrase => ShortKeyword {
      pattern: phrase.exact[0],
      size: u8(phrase.spelling.size),
      role: phrase.role,
    })
    .sorted_by(keyword => -Int(keyword.size))
}

// Returns the reason if the phrase can't be added.
fn Wording.add(edit self, role_name: Str, phrase: Str) -> Text? {
  spelling = Phrase(phrase, :ordinary).spelling
  first = spelling.first() else return "a phrase is empty"
  if first is '0'..='9' | '[' { return "\"{phrase}\" can't start with a digit or a bracket" }
  if role_name == "division" {
    for name in title_spellings([phrase]) {
      division = Phrase(name, :ordinary)
      @line_openings.add(division.spelling)
      @divisions.push(division)
    }

    return none
  }

  role = Role.all.first_where(known => known.is_open and known.name == role_name)
    else return "there's no role called \"{role_name}\""
  if @phrases_from(first).any(known => known.spelling == spelling and not known.role.is_open) {
    return "the role of \"{phrase}\" is fixed"
  }

  if role.is_keyword() {
    second = spelling.get(1) else return "\"{phrase}\" is too short for a keyword"
    if second is ' ' | '\'' or first == '\'' { return "\"{phrase}\" is too short for a keyword" }
    @line_openings.add(spelling)
    @keyword_openings.add(spelling)
    @openings.push_unique(Opening { first: first | case_bit, second: second | case_bit })
  }

  @put(Phrase(phrase, role))
  none
}

fn Wording.put(edit self, phrase: Phrase) {
  require phrase.spelling.size > 0, is_fit(phrase)

  spelling = phrase.spelling
  if phrase.role is :document { @name_openings.add(spelling) }
  for at in 1..spelling.size {
    if spelling[at].is_letter() and not lexer.ends_with_letter(spelling[..at]) {
      @inner_openings.add(spelling[at..])
    }
  }

  prove every known in @buckets[spelling[0]] {
    if known.spelling == spelling { known.slot == phrase.slot }
  } by {
    same_spelling_same_slot(known, phrase)
  }

  @short_keywords.clear()  // `add_lines` finds them again.
  @glancer.put(phrase)
  put_in(edit @buckets[bucket_of(phrase.spelling[0])], phrase)
  put_in(edit @slots[phrase.slot], phrase)
}

fn put_in(edit bucket: List<Phrase>, take phrase: Phrase) {
  proved require is_longest_first(bucket)
  claim is_longest_first(bucket), bucket.has(old phrase)
  claim every known in bucket {
    known == old phrase or ((old bucket).has(known) and known.spelling != old phrase.spelling)
  }

  claim every known in old bucket { known.spelling == old phrase.spelling or bucket.has(known) }

  bucket.retain(known => known.spelling != phrase.spelling)
  bucket.push(phrase)
  bucket.sort_by(known => -known.spelling.size)
}

// Returns the phrases that could start with this byte, longest first.
pub fn Wording.phrases_from(self, byte: u8) -> [Phrase] {
  claim result == @bucket_for(byte)

  @buckets[bucket_of(byte)]
}

// Returns the phrases whose first words have this hash, longest first.
pub inline fn Wording.phrases_in(self, slot: Size) -> [Phrase] {
  claim result == @listed_in(slot)

  @slots[slot]
}

fn bucket_of(byte: u8) -> u8 { byte.lower_ascii() }

pub fn Role.is_keyword(self) -> Bool { self is :singular | :plural | :abbreviation }

pub fn Role.is_name(self) -> Bool { self is :document | :own | :present }

// Trims a line, and makes each run of spaces of any kind into one plain space.
pub fn with_plain_spaces(line: Str) -> Text {
  is_plain = line.bytes.all(byte => byte is ' '..='~') and not line.contains("  ")
  if is_plain { return line.trim() }
  plain = line
    .replace("\u{a0}", " ")
    .replace("\u{202f}", " ")
    .replace("\u{2007}", " ")
    .replace("\u{2009}", " ")
  plain.words().list().join(" ")
}

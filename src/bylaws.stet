// Reads the cooperative's rules. None has a default where a guess could pass a bad decision.
import unicode
import ./lines { Line, fold }
import ./shares { Comparison, Share }
import ./turnout { Quorum, QuorumSize, Requirement }
import ./voting { Base, Majority }

// Clear days leave out both the day of sending and the day of the meeting.
pub data NoticePeriod { days: Size, in_clear_days: Bool }

pub type MotionNotice = not_needed | period(NoticePeriod)

pub data NamedMajority { name: Text, rule: Majority }

pub data Bylaws {
  notice_periods: Map<Text, NoticePeriod>,  // by kind of meeting
  quorum: Quorum,
  proxy_limit: Size,
  allows_passing: Bool,                    // whether a holder may pass their proxies on
  majorities: Map<Text, Majority>,         // by name
  motion_notice: Map<Text, MotionNotice>,  // by the name of a majority
}

const no_limit = Size.largest()

pub fn read(text: Str) -> Bylaws {
  var notice_periods = Map<Text, NoticePeriod>(), majorities = Map<Text, Majority>()
  var size: QuorumSize? = none, proxy_limit: Size? = none
  var counts_proxies: Bool? = none, counts_aside: Bool? = none, allows_passing: Bool? = none
  var motion_lines = Map<Text, Line>()  // Each may come before the majority that it names.

  for line in lines.read(text) {
    if line.label.strip_suffix(" notice") is some(kind) {
      if is_about_motions(kind) {
        fail line.error("\"{kind}\" can't be a kind of meeting: write \"notice for NAME motions\"")
      }

      if notice_periods.has(kind) { fail line.repeated() }
      notice_periods[kind] = read_notice_period(line)
    } else if line.label.strip_suffix(" majority") is some(name) {
      if majorities.has(name) { fail line.repeated() }
      majorities[name] = read_majority(line)
    } else if line.label.strip_prefix("notice for ")?.strip_suffix(" motions") is some(name) {
      if motion_lines.has(name) { fail line.repeated() }
      motion_lines[name] = line
    } else {
      match line.label {
        "quorum" => line.set(edit size, read_quorum_size(line))
        "proxies per holder" => line.set(edit proxy_limit, read_proxy_limit(line))
        "proxies may be passed on" => line.set(edit allows_passing, line.yes_or_no())
        "proxies count toward quorum" => line.set(edit counts_proxies, line.yes_or_no())
        "standing aside counts toward quorum" => line.set(edit counts_aside, line.yes_or_no())
        else => fail line.unknown()
      }
    }
  }

  var motion_notice = Map<Text, MotionNotice>()
  for name, line in motion_lines {
    if not majorities.has(name) { fail no_such_majority(line, name) }
    motion_notice[name] = read_motion_notice(line)
  }

  quorum = Quorum {
    size: size else fail lines.missing("quorum"),
    counts_proxies: counts_proxies else fail lines.missing("proxies count toward quorum"),
    counts_aside: counts_aside else fail lines.missing("standing aside counts toward quorum"),
  }

  Bylaws {
    notice_periods,
    quorum,
    proxy_limit: proxy_limit else fail lines.missing("proxies per holder"),
    allows_passing: allows_passing else false,
    majorities,
    motion_notice,
  }
}

// A period that was meant for motions would never be applied if it passed for a kind of meeting's.
fn is_about_motions(kind: Str) -> Bool {
  words =
    unicode.split_where(kind, char => not unicode.is_letter(char) and not unicode.is_digit(char))
  words.any(word => word is "motion" | "motions" | "resolution" | "resolutions" | "majority")
}

// Reads a line of another file, whose value is the name of a majority.
pub fn Bylaws.find_majority(self, line: Line) -> NamedMajority {
  name = fold(line.value)
  rule = @majorities.get(name) else fail no_such_majority(line, name)
  NamedMajority { name, rule }
}

fn no_such_majority(line: Line, name: Str) -> lines.Unreadable {
  line.error("the bylaws have no \"{name} majority\" line")
}

fn read_motion_notice(line: Line) -> MotionNotice {
  if lines.says_none(line.value) { return :not_needed }
  period = parse_notice_period(fold(line.value))
    else fail line.expected(`a period such as "21 clear days", or "none"`)
  :period(period)
}

fn read_notice_period(line: Line) -> NoticePeriod {
  parse_notice_period(fold(line.value))
    else fail line.expected(`a period such as "14 days" or "14 clear days"`)
}

fn read_proxy_limit(line: Line) -> Size {
  if fold(line.value) == "unlimited" { return no_limit }
  parse_size(line.value) else fail line.expected(`a number or "unlimited"`)
}

fn read_quorum_size(line: Line) -> QuorumSize {
  parse_quorum_size(fold(line.value)) else fail line.expected(
    `"at least 1/2 of members", "at least 5 members", or two like those with "and" or "or"`
  )
}

fn read_majority(line: Line) -> Majority {
  phrase = fold(line.value)
  (share_words, base_words) = phrase.cut_text(" of ")
  share = parse_share(share_words) else fail line.expected(
    `a share that can be reached, such as "more than 1/2" or "at least 75%"`
  )
  base = Base.all.first_where(each => base_words == each.words) else {
    endings = Base.all.map(each => "\"of {each.words}\"").join(", ")
    fail line.error("\"{line.label}\" has to end with one of {endings}")
  }

  Majority { share, base }
}

fn parse_size(digits: Str) -> Size? { Size.of(try digits.parse_digits(10)) }

fn parse_notice_period(phrase: Str) -> NoticePeriod? {
  (digits, unit) = phrase.cut(' ')
  days = try parse_size(digits)
  match try unit {
    "day" | "days" => NoticePeriod { days, in_clear_days: false }
    "clear day" | "clear days" => NoticePeriod { days, in_clear_days: true }
    else => none
  }
}

fn parse_quorum_size(phrase: Str) -> QuorumSize? {
  if phrase.cut_text(" and ") is (one, some(other)) {
    :both(try parse_requirement(one), try parse_requirement(other))
  } else if phrase.cut_text(" or ") is (one, some(other)) {
    :either(try parse_requirement(one), try parse_requirement(other))
  } else {
    :only(try parse_requirement(phrase))
  }
}

fn parse_requirement(phrase: Str) -> Requirement? {
  if phrase.strip_suffix(" of members") is some(share) { return :share(try parse_share(share)) }
  (digits, some("member" | "members")) =
    (try phrase.strip_prefix("at least ")).cut(' ') else return none
  :heads(try parse_size(digits))
}

// Reads a phrase such as "more than 1/2" or "at least 75%".
fn parse_share(phrase: Str) -> Share? {
  (words, amount) = phrase.cut_last(' ')
  comparison = try Comparison.all.first_where(each => each.words == words)
  (numerator, denominator) = try parse_fraction(try amount)
  if not shares.is_attainable(comparison, numerator, denominator) { return none }
  Share { comparison, numerator, denominator }
}

fn parse_fraction(text: Str) -> (Size, Size)? {
  if text.strip_suffix("%") is some(percent) { return (try parse_size(percent), 100) }
  (numerator, denominator) = text.cut('/')
  (try parse_size(numerator), try parse_size(try denominator))
}

// The text of the protocol. README.md describes it for those who write clients.
import ./follower { CoverLine }
import ./subscription { Notice }
import ./trip { TripReport }
import ./units {
  AeratorNumber, AeratorReport, Concentration, LeadTime, Level, Oxygen, QuietTime, TravelTime,
}

pub const max_line_size = 512
pub const max_name_size = 64

pub type SignIn = probe(token: Text) | worker(token: Text)
pub type ProbeCommand = oxygen(Oxygen) | aerator(AeratorReport)

pub type WorkerCommand =
  | subscribe(pond: Text, level: Level, lead_time: LeadTime)
  | unsubscribe(pond: Text)
  | aerator(pond: Text, AeratorReport)
  | trip(pond: Text, TripReport)
  | follow(pond: Text?)
  | unfollow(pond: Text?)
  | quiet(QuietTime)
  | ping

// Why a line was refused. The client is told the case's name.
pub type Refusal =
  | bad_command
  | bad_oxygen
  | bad_level
  | bad_lead_time
  | bad_aerator
  | bad_minutes
  | no_such_pond
  | no_call

// A pond's name has to be one word, since it appears in commands and notices.
pub fn is_pond_name(name: Str) -> Bool {
  1 <= name.size <= max_name_size and name.bytes.all(byte => byte is '!'..='~')
}

pub fn parse_sign_in(line: [u8]) -> SignIn? {
  match (try line.utf8()).words().list() {
    ["probe", token] => :probe(token)
    ["worker", token] => :worker(token)
    else => none
  }
}

pub fn parse_probe_command(line: [u8]) -> ProbeCommand {
  match words_of(line) {
    ["oxygen", value] => :oxygen(parse_oxygen(value) else fail Refusal.bad_oxygen)
    ["aerator", number, state] =>
      :aerator(parse_aerator(number, state) else fail Refusal.bad_aerator)
    else => fail Refusal.bad_command
  }
}

pub fn parse_worker_command(line: [u8]) -> WorkerCommand {
  match words_of(line) {
    ["subscribe", pond, level, minutes] => :subscribe(
      pond,
      parse_level(level) else fail Refusal.bad_level,
      parse_lead_time(minutes) else fail Refusal.bad_lead_time,
    )
    ["unsubscribe", pond] => :unsubscribe(pond)
    ["aerator", pond, number, state] =>
      :aerator(pond, parse_aerator(number, state) else fail Refusal.bad_aerator)
    ["going", pond, minutes] =>
      :trip(pond, :going(parse_travel_time(minutes) else fail Refusal.bad_minutes))
    ["arrived", pond] => :trip(pond, :arrived)
    ["leaving", pond] => :trip(pond, :leaving)
    ["follow"] => :follow(none)
    ["follow", pond] => :follow(pond)
    ["unfollow"] => :unfollow(none)
    ["unfollow", pond] => :unfollow(pond)
    ["quiet", minutes] => :quiet(parse_quiet_time(minutes) else fail Refusal.bad_minutes)
    ["ping"] => :ping
    else => fail Refusal.bad_command
  }
}

fn words_of(line: [u8]) -> List<Str> { (line.utf8() else fail Refusal.bad_command).words().list() }

// Places after the second are dropped and not rounded, so that 2.999 is still below a level of 3.
fn parse_oxygen(text: Str) -> Oxygen? {
  (whole, rest) = text.cut('.')
  fraction = rest else ""
  if text.ends_with(".") or not fraction.bytes.all(byte => byte.is_digit()) { return none }
  Oxygen.of(try Concentration.read("{whole}.{fraction.first_bytes(2)}"))
}

fn parse_level(text: Str) -> Level? { Level.of(try Concentration.read(text)) }

fn parse_lead_time(minutes: Str) -> LeadTime? { LeadTime.of(1m * (try minutes.to_int())) }

fn parse_travel_time(minutes: Str) -> TravelTime? { TravelTime.of(1m * (try minutes.to_int())) }

fn parse_quiet_time(minutes: Str) -> QuietTime? { QuietTime.of(1m * (try minutes.to_int())) }

fn parse_aerator(number: Str, state: Str) -> AeratorReport? {
  if state is not "on" | "off" { return none }
  AeratorReport { number: try AeratorNumber.of(try number.to_int()), is_on: state == "on" }
}

pub fn notice_line(pond: Str, notice: Notice) -> Text {
  heading = "{notice.status.name} {pond}"
  figures = notice.figures else return "{heading}\n"
  trend = figures.rate.map(rate => rate.text()) else "none"
  crossing = figures.time_to_cross.map(left => "{left.seconds()}") else "none"
  "{heading} oxygen={figures.oxygen} age={figures.age.seconds()} trend={trend} crossing={crossing}\n"
}

pub fn cover_line(line: CoverLine) -> Text {
  state = match line.cover {
    :attended(worker) => "attended by={worker}"
    :coming(worker, due) => "coming eta={max(due - line.at, 0s).seconds()} by={worker}"
    :unanswered => "unanswered"
    :waiting => "waiting"
    :watched => "watched"
    :unwatched => "unwatched"
  }

  "cover {line.pond_name} {state}\n"
}

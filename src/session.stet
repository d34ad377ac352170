// One connection that has signed in, and the mail that waits for it. A probe never gets any.
import shared_state { Queue, Visitor }
import tasks
import ./subscription { Notice }

// Names one session. A value of this type is called `id`, or `other` beside another.
pub type SessionId = distinct Int

pub const max_outbox_size = 10_000
const mail_arrived = tasks.Notify.new()

// What a session's task waits on for a notice, a cover line or its dismissal.
pub fn mail_signal(id: SessionId) -> tasks.Notify { mail_arrived.derive(Int(id)) }

// Whose token a connection gave.
pub type Client = probe(pond_name: Text) | worker(name: Text)

pub data Mail { pond_name: Text, notice: Notice }

// Why the broker ends a session. The client is told the case's name, after the mail that's waiting.
pub type Dismissal = too_slow | replaced
pub data Pickup { mail: List<Mail>, dismissal: Dismissal? }

pub type Session {
  pub readonly client: Client,
  pub readonly last_heard: MonotonicTime,  // when it last sent a whole line, of any kind
  pub readonly dismissal: Dismissal? = none,
  outbox: Queue<Mail> = Queue(),
  pub readonly waiting: ProofOnly<List<Mail>> = proof_only([]),  // the outbox, as a list for claims
}
  claim @outbox.size() == @waiting.size <= max_outbox_size
  claim every i: Int { @outbox.get(i) == @waiting.get(i) }

pub fn Session.new(take client: Client, now: MonotonicTime) -> Session {
  claim result.client == client and result.waiting.is_empty() and result.dismissal is none
  claim result.last_heard == now

  Session { client, last_heard: now }
}

pub fn Session.visit_tables(edit self, edit visitor: Visitor) { @outbox.visit(edit visitor) }

// Whether this is `before` once it has been sent the mail. That goes at the back of the outbox.
// It's only left out if the session is dismissed, which it is if its own outbox is full.
pub spec fn Session.was_sent(self, before: Session, mail: Mail) -> Bool {
  if before.dismissal is not none { return identical(self, before) }
  @client == before.client
    and @last_heard == before.last_heard
    and if before.waiting.size < max_outbox_size {
      @waiting == before.waiting + [mail] and @dismissal is none
    } else {
      @waiting == before.waiting and @dismissal == :too_slow
    }
}

// Whether this is `before` with mail added at the back, and dismissed only if that filled its
// outbox.
pub spec fn Session.continues(self, before: Session) -> Bool {
  @client == before.client
    and @last_heard == before.last_heard
    and before.waiting.is_prefix_of(@waiting)
    and (@dismissal == before.dismissal
      or (before.dismissal is none
        and @dismissal == :too_slow
        and @waiting.size == max_outbox_size))
}

// The mail about this pond that has been added since `before`.
pub spec fn Session.news_since(self, before: Session, pond_name: Text) -> [Mail] {
  @waiting[min(before.waiting.size, @waiting.size)..].filter(mail => mail.pond_name == pond_name)
}

// A worker whose outbox is full is dismissed, so that nobody stays connected with a gap in their
// notices.
pub fn Session.send(edit self, take mail: Mail) {
  claim @was_sent(old self, mail)

  if @dismissal is not none { return }
  if @outbox.size() < max_outbox_size {
    @waiting = proof_only(@waiting + [mail])
    @outbox.push_back(mail)
  } else {
    @dismissal = :too_slow
  }
}

// Whether this is `before`, except that it has just sent a line.
pub spec fn Session.was_heard(self, before: Session, now: MonotonicTime) -> Bool {
  identical(self, Session { ..before, last_heard: now })
}

pub fn Session.note_line(edit self, now: MonotonicTime) {
  claim @was_heard(old self, now)

  @last_heard = now
}

pub fn Session.dismiss(edit self, reason: Dismissal) {
  claim @dismissal == reason and @client == old @client and @waiting == old @waiting

  @dismissal = reason
}

pub fn Session.has_mail(self) -> Bool {
  claim result == (not @waiting.is_empty() or @dismissal is not none)

  not @outbox.is_empty() or @dismissal is not none
}

pub fn Session.take_mail(edit self) -> Pickup {
  claim result.mail == old @waiting and @waiting.is_empty()
  claim result.dismissal == @dismissal == old @dismissal and @client == old @client

  var mail = List<Mail>()
  for i in 0..@outbox.size() {
    invariant mail == @waiting[..i]

    mail.push(@outbox.get(i) else panic("the outbox has this many"))
  }

  @outbox = Queue()
  @waiting = proof_only([])
  Pickup { mail, dismissal: @dismissal }
}

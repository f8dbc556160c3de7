// The emails that tell owners about their idle and silent machines.
import error
import json { Json }
import settings
import smtp
import zone
import server/http
import server/jobs
import server/mail
import server/saved_state { Tx }
import ./machine { Machine }
import ./state { database }

pub type Reason = idle | silent

// One email, about all of an owner's machines that one sweep found, or one that they were handed.
pub data Notice { owner: Text, reason: Reason, machines: List<Text> }
Notice is Json { is_saved = true }

data Notices {}

Notices is jobs.Queue {
  name = "notices"
  Value = Notice
}

pub fn queue(edit tx: Tx, notice: Notice) { Notices {}.add(edit tx, notice.owner, notice) }

pub type Mailer { relay: mail.Relay, sender: smtp.Address }

pub fn mailer_from_settings() -> Mailer {
  sender = settings.parsed("MAIL_FROM", smtp.Address.parse_international, "an email address")
    else fail settings.invalid("MAIL_FROM", "it isn't set")
  var relay = mail.relay("SMTP")
  if settings.has("SMTP_LOGIN") { relay = relay.with_login_from_env("SMTP_LOGIN") }
  Mailer { relay, sender }
}

pub fn add_jobs(edit router: http.Router<Text>) {
  router.background(() => Notices {}.run_calls(database, :one_peer, send))
}

// Every agent looks silent after an outage of this service, so they get time to report first.
const silence_delay = 2m

// This reads the machines at each try, and leaves out those that no longer need attention.
fn send(job: jobs.Job<Notice>) {
  (notice, now) = (job.value, Clock.now())
  send_at = job.added_at + silence_delay
  if notice.reason is :silent and now < send_at { fail jobs.again_in(send_at - now) }

  state = database.state()
  lines = notice.machines.filter_map(name => {
    machine = try state.machines.get(name)
    if machine.owner == notice.owner { line_about(name, machine, notice.reason, now) } else { none }
  })

  owner =
    database.members().get(notice.owner) else panic("accounts are disabled, and never removed")
  if lines.is_empty() or owner.disabled { return }

  address =
    smtp.Address.parse_international(owner.name) else fail jobs.give_up(error.other("bad address"))
  mailer = settings.Given<Mailer>.get()
  email = smtp.Mail {
    sender: smtp.Mailbox { name: "Machine sweeper", address: mailer.sender },
    to: [smtp.Mailbox { name: "", address }],
    subject: subject_for(notice.reason),
    text: "{lines.join("\n")}\n\n{advice_for(notice.reason)}\n",
  }

  jobs.require_sent(mail.try_send_smtp(mailer.relay, "", email))
}

fn line_about(name: Str, machine: Machine, reason: Reason, now: Moment) -> Text? {
  match reason {
    // Only a handover leaves a machine that has been told to stop with time still to run.
    :idle if machine.phase is :stopping(deadline) and now < deadline =>
      "{name} was told to stop before it became yours. If it runs on, it will be shut down after "
        + "{for_people(deadline)}."
    :idle => "{name} will be shut down after {for_people(try machine.deadline())}."
    :silent if machine.is_silent(now) =>
      "{name} has been silent since {for_people(machine.reported_at)}."
    :silent => none
  }
}

fn for_people(moment: Moment) -> Text { zone.format("%Y-%m-%d %H:%M UTC", moment) }

table subject_for(reason: Reason) -> Str {
  :idle   => "Your idle machines will be shut down"
  :silent => "Your machines have stopped reporting"
}

table advice_for(reason: Reason) -> Str {
  :idle   => "To keep a machine awake, use it or pin it. Unsaved work is put in a snapshot first."
  :silent => "A silent machine keeps its helpers awake. Restart its agent, or mark it as stopped."
}

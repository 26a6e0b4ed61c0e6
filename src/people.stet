// What partners do to other people's accounts. They can demote or disable each other, but nobody
// can change their own account, so a partner is always left.
//
// Nothing here sets a password or an address, since whoever can do that can sign in as anyone, and
// read what's private to them. People choose their own passwords, by a link that's mailed to them.
import calls { Seen }
import fields
import server/backend { After, Staff, Tx }
import server/members
import server/password_reset
import ../share/texts { Name }
import ./account
import ./account_mail
import ./leads
import ./roles { Role }
import ./state { database, State }
import ./truth

// If the role went to whoever came first, a stranger could take over a new server. If no partner
// can sign in, a new ADMIN_EMAIL adds another, who can then disable the old ones.
pub fn add_first_partner() {
  members.add_admin_from_env_with(
    "ADMIN_EMAIL",
    "ADMIN_PASSWORD",
    database,
    Role.partner.rank(),
    (draft, partner) => account.give_placeholder_name(edit draft.state, draft.tx, partner.id),
  )
}

pub data Person {
  key id: Text,
  name: Text,
  email: Text,
  role: Role,
  is_invited: Bool,
  sender_id: Text?,  // of their invitation, while that's waiting
  is_disabled: Bool,
  revision: Int,
  may_change: Bool,
}

pub Person is fields.Fields

export query list(staff: Staff) -> List<Person> {
  database.members().list().items.map(member => Person {
    id: member.id,
    name: account.name_of(database.state(), member.id),
    email: member.name,
    role: roles.with_rank(member.role),
    is_invited: member.invited,
    sender_id: database.state().invitations.get(member.id),
    is_disabled: member.disabled,
    revision: revision_of(database.state(), member.id),
    may_change: member.id != staff.id,
  })
}

// Adds a member, and mails them a link. Until they've used it, inviting them again sends a new one.
// Checking the mail settings needs a port, which a transaction can't use. So this returns `After`,
// and Invitation's `save` is the transaction.
export mutation invite(_: Staff, name: Name, email: Text, role: Role) -> After<Invitation, ()> {
  account_mail.check_can_send()
  After(Invitation { name, email, role })
}

data Invitation { name: Name, email: Text, role: Role }

Invitation is backend.Change {
  fn save(self, staff: Staff, edit db: State, edit tx: Tx) {
    member = password_reset.invite(edit tx, @email, members.as_staff(staff), database)
    members.set_role(edit tx, member.id, @role.rank(), members.as_staff(staff), database)
    account.give_name(edit db, tx, member.id, @name)
    db.invitations.put(member.id, tx.user_id)
    revise(edit db, member.id)
  }
}

// What a partner sees of someone's account when they decide to change it.
pub data Rights { role: Role, is_disabled: Bool, revision: Int }

fn revision_of(db: State, id: Str) -> Int { db.account_revisions.get(id) else 0 }

// Every change to an account calls this, which stops any other that was decided before it.
fn revise(edit db: State, id: Str) { db.account_revisions.put(id, revision_of(db, id) + 1) }

// The account was as the partner saw it, and won't pass for that again.
spec fn is_decided_afresh(before: State, after: State, tx: Tx, id: Str, seen: Rights) -> Bool {
  rights_of(before, tx, id) returns saved
    and saved == seen
    and after.account_revisions.row(id) is some(revision)
    and revision > seen.revision
}

fn rights_of(db: State, tx: Tx, id: Str) -> Rights {
  claim if succeeds {
    tx.members.get(id) is some(saved)
      and result.is_disabled == saved.disabled
      and (result.role is :partner) == (saved.role >= Role.partner.rank())
      and result.revision == (db.account_revisions.row(id) else 0)
  }

  member = tx.members.get(id) else fail calls.not_found("That person is no longer with the firm.")
  Rights {
    role: roles.with_rank(member.role),
    is_disabled: member.disabled,
    revision: revision_of(db, id),
  }
}

export mutation set_role(
  staff: Staff,
  edit db: State,
  edit tx: Tx,
  id: Text,
  seen: Seen<Rights>,
  role: Role,
) {
  claim if succeeds { is_decided_afresh(old db, db, old tx, id, seen.value) }
  claim if succeeds and role is :consultant {
    truth.withdraws_invitations(old db, db, id)
      and truth.releases(old db, db, it => truth.is_invited_by(old db, it, id))
  }

  seen.check_unchanged(rights_of(db, tx, id))
  revise(edit db, id)
  members.set_role(edit tx, id, role.rank(), members.as_staff(staff), database)
  if role is :consultant { withdraw_all_from(staff, edit db, edit tx, id) }
}

// For someone who has left. They're signed out and can't sign in, their open leads go back to the
// partners, and their waiting invitations are withdrawn.
export mutation set_disabled(
  staff: Staff,
  edit db: State,
  edit tx: Tx,
  id: Text,
  seen: Seen<Rights>,
  is_disabled: Bool,
) {
  claim if succeeds { is_decided_afresh(old db, db, old tx, id, seen.value) }
  claim if succeeds and is_disabled {
    truth.withdraws_invitations(old db, db, id)
      and truth.releases(old db, db, it => it == id or truth.is_invited_by(old db, it, id))
  }

  seen.check_unchanged(rights_of(db, tx, id))
  revise(edit db, id)
  if is_disabled {
    members.disable(edit tx, id, members.as_staff(staff), database)
    leads.release_all(edit db, edit tx, id)
    withdraw_all_from(staff, edit db, edit tx, id)
  } else {
    members.enable(edit tx, id, members.as_staff(staff), database)
  }
}

export mutation withdraw(staff: Staff, edit db: State, edit tx: Tx, id: Text, seen: Seen<Rights>) {
  claim if succeeds { is_decided_afresh(old db, db, old tx, id, seen.value) }
  claim if succeeds { truth.releases(old db, db, it => it == id) }

  seen.check_unchanged(rights_of(db, tx, id))
  end_invitation(staff, edit db, edit tx, id)
}

// Otherwise a partner who has been removed could come back by inviting another address of their
// own.
fn withdraw_all_from(staff: Staff, edit db: State, edit tx: Tx, sender_id: Str) {
  claim if succeeds { truth.withdraws_invitations(old db, db, sender_id) }
  claim if succeeds {
    truth.releases(old db, db, it => truth.is_invited_by(old db, it, sender_id))
  }

  claim if succeeds { truth.records_only_releases(old db, db) }

  theirs = db.invitations.all().keys().filter(id => db.invitations.get(id) == sender_id)
  for done, id in theirs {
    invariant every other: Text {
      db.invitations.row(other)
        == if theirs[..done].has(other) { none } else { (old db).invitations.row(other) }
    }

    invariant truth.releases(old db, db, it => theirs[..done].has(it))
    invariant truth.records_only_releases(old db, db)

    end_invitation(staff, edit db, edit tx, id)
  }
}

// Removes someone who hasn't accepted, which ends their link and frees their address and name.
// Their row in `names` stays, since a lead may have been given to them.
fn end_invitation(staff: Staff, edit db: State, edit tx: Tx, id: Str) {
  revise(edit db, id)
  members.withdraw_invitation(edit tx, id, members.as_staff(staff), database)
  db.invitations.remove(id)
  leads.release_all(edit db, edit tx, id)
}

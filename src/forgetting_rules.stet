// Forgetting as README.md words it, and the proofs that a history keeps to it. None of this is ever
// run. `has_text` mustn't call the code that it judges, or one slip would change both.
part of history

spec fn unquoted_text(command: Command) -> [u8] {
  command.text.bytes.filter(byte => byte is not '\\' | '\'' | '"')
}

spec fn folder_with_slash(command: Command) -> [u8] {
  if command.folder.ends_with("/") { command.folder.bytes } else { command.folder.bytes + ['/'] }
}

// README.md's rule for when a command has a text.
spec fn has_text(command: Command, secret: Str) -> Bool {
  command.text.contains(secret)
    or unquoted_text(command).contains(secret.bytes)
    or folder_with_slash(command).contains(secret.bytes)
}

// No history has a text once it has that text's fingerprint, whatever is added to it.
pub proof fn stays_forgotten(history: History, secret: Text, salt: Salt) {
  require secret.size > 0, history.fingerprints.has(Fingerprint.of(secret, salt))

  claim every command in history.commands { not has_text(command, secret) } by {
    // A command that had the text, in any of the three places, would match its fingerprint.
    fingerprints.is_never_missed(secret, salt, command.text)
    fingerprints.is_never_missed(secret, salt, unquoted_text(command))
    fingerprints.is_never_missed(secret, salt, folder_with_slash(command))
  }
}

// Once a text is allowed, only the commands that began after that can have it.
pub proof fn past_stays_forgotten(history: History, secret: Text, salt: Salt, allow: AllowNumber) {
  require secret.size > 0
  require history.fingerprints.has(Fingerprint { ..Fingerprint.of(secret, salt), lifted_by: allow })

  claim every command in history.commands {
    if has_text(command, secret) { command.last_allow is some(seen) and seen >= allow }
  } by {
    // An earlier command that had the text, in any of the three places, would still be kept out.
    fingerprints.is_never_missed(secret, salt, command.text)
    fingerprints.is_never_missed(secret, salt, unquoted_text(command))

    // The prover finds the third place by itself, but the argument is incomplete without it.
    fingerprints.is_never_missed(secret, salt, folder_with_slash(command))
  }
}

// Says whether a command has neither the text nor other bytes with the same hash.
spec fn is_free_of(command: Command, secret: Str, salt: Salt) -> Bool {
  not has_text(command, secret)
    and not fingerprints.has_collision(command.text, secret, salt)
    and not fingerprints.has_collision(unquoted_text(command), secret, salt)
    and not fingerprints.has_collision(folder_with_slash(command), secret, salt)
}

// Forgetting a text costs no other command, and no status. The store forgets by adding its events
// to a new history that has one more fingerprint, so this compares the two. Nothing calls it.
pub fn forgetting_spares_others(
  journal: [Event],
  earlier: List<Fingerprint>,
  secret: Text,
  salt: Salt,
) -> ProofOnly<Bool> {
  require secret.size > 0

  claim result

  fingerprint = Fingerprint.of(secret, salt)
  var before = History.new(earlier), after = History.new(earlier + [fingerprint])
  for event in journal {
    // The second history has kept each command so far that doesn't have the text.
    invariant every command in before.commands {
      if is_free_of(command, secret, salt) { after.commands.has(command) }
    }

    // So an event that's new to the first history is never a repeat to the second.
    invariant every command in after.commands {
      before.commands.any(other => other.id == command.id)
    }

    // A fingerprint has no say over a status.
    invariant every id: Id { after.statuses.get(id) == before.statuses.get(id) }

    _ = before.add(event)
    _ = after.add(event)

    if event is :started(command) {
      // Adding the command has just built this text, so it fits in a list.
      prove folder_with_slash(command).size <= Size.max_items() by {
        prove after.fingerprints.size > 0
        cases command.folder.ends_with("/")
      }

      prove if is_free_of(command, secret, salt) { not is_kept_out(command, [fingerprint]) } by {
        // The fingerprint matches none of the three places.
        fingerprints.is_never_mistaken(secret, salt, command.text)
        fingerprints.is_never_mistaken(secret, salt, unquoted_text(command))
        fingerprints.is_never_mistaken(secret, salt, folder_with_slash(command))
      }
    }
  }

  proof_only(
    (every command in before.commands {
      if is_free_of(command, secret, salt) { after.commands.has(command) }
    }) and every id: Id { after.statuses.get(id) == before.statuses.get(id) }
  )
}

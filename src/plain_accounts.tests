// A plain model of the office's accounts, written from NOTES.md. It has room for only one chief,
// apart from those that older data brought with it.

// `named` is every name that CHIEF_NAME has had.
pub data PlainAccounts {
  chief: Text,
  older_chiefs: Set<Text> = Set(),
  assistants: Set<Text> = Set(),
  named: Set<Text>,
}

pub fn PlainAccounts.is_chief(self, name: Str) -> Bool { name == @chief or @older_chiefs.has(name) }

pub fn PlainAccounts.has(self, name: Str) -> Bool { @is_chief(name) or @assistants.has(name) }

// An empty name is a start with no CHIEF_NAME.
pub fn PlainAccounts.start(edit self, name: Str) {
  if name.is_empty() { return }
  is_new = not @has(name) and not @named.has(name)
  @named.add(name)
  if not is_new and not @is_chief(name) { return }

  @assistants.add(@chief)
  @assistants.add_all(@older_chiefs)
  @assistants.retain(assistant => assistant != name)
  @older_chiefs = Set()
  @chief = name
}

// This and `remove` return the HTTP status.
pub fn PlainAccounts.add(edit self, caller: Str, name: Str) -> Int {
  if not @is_chief(caller) { return 403 }
  if @has(name) { return 409 }
  @assistants.add(name)
  201
}

pub fn PlainAccounts.remove(edit self, caller: Str, name: Str) -> Int {
  if not @is_chief(caller) { return 403 }
  if not @assistants.has(name) { return 404 }
  @assistants.retain(assistant => assistant != name)
  204
}

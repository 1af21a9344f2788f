// What a request needs, and what a token allows.

must only panic explicitly

pub data Access {
  permissions: Set<Text> = Set(),
  // How strongly the user signed in, on the client's own scale, such as 1 for a password and 2 for
  // a security key. A higher strength does for a lower one.
  strength: u8 = 0,
}

pub fn Access.covers(self, need: Access) -> Bool {
  claim result
    == (@strength >= need.strength
      and every permission in need.permissions { @permissions.has(permission) })

  @strength >= need.strength and @permissions.has_all(need.permissions)
}

// Returns the least access that covers both.
pub fn Access.combine(take self, other: Access) -> Access {
  claim result.covers(self) and result.covers(other)
  claim result.strength == max(@strength, other.strength)
  claim every name in result.permissions { @permissions.has(name) or other.permissions.has(name) }

  Access {
    permissions: @permissions.union(other.permissions),
    strength: max(@strength, other.strength),
  }
}

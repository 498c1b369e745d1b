// The types that a family can be declared with, and the sample names that each one allows.

pub type Kind = counter | gauge | histogram | summary | untyped

// What a sample's number is, within its series.
pub type Role = value | bucket | quantile | sum | count

// The family that a sample's name leads to.
pub type Owner =
  | family(name: Str, role: Role)
  | contested(base: Str)  // The name is declared itself, and is also base with a suffix.
  | needs_suffix  // The name is a histogram's, and all of a histogram's samples have a suffix.

pub table allows(kind: Kind, role: Role) -> Bool {
  :histogram                     | :bucket or :sum or :count   => true
  :summary                       | :quantile or :sum or :count => true
  :counter or :gauge or :untyped | :value                      => true
  _                              | _                           => false
}

// Finds a sample's family, given the kind that's declared for each family's name.
pub fn owner_of(name: Str, declared: Map<Text, Kind>) -> Owner {
  from name

  // A name only leads to another family if that family's kind allows its suffix.
  claim match result {
    :family(base, role) => if base == name {
      role is :value | :quantile
    } else {
      may_join(name, base, role, declared)
    }
    :contested(base) => declared.has(name)
      and any role: Role { may_join(name, base, role, declared) }
    :needs_suffix => declared.get(name) == :histogram
  }

  // And then it always does, unless a second family could have written it.
  claim every base: Str, role: Role {
    if may_join(name, base, role, declared) {
      result
        == if declared.get(name) is none | some(:histogram) {
          :family(base, role)
        } else {
          :contested(base)
        }
    }
  }

  claim if result is :family(base, role) { allows(declared.get(base) else :untyped, role) }

  kind = declared.get(name)
  if suffixed_owner(name, declared) is some((base, role)) {
    return if kind is some(own) and bare_role(own) is not none {
      :contested(base)
    } else {
      :family(base, role)
    }
  }

  if bare_role(kind else :untyped) is some(role) { :family(name, role) } else { :needs_suffix }
}

// The name is a declared histogram's, followed by _bucket.
pub fn is_bucket_name(name: Str, declared: Map<Text, Kind>) -> Bool {
  claim result == any base: Str { may_join(name, base, :bucket, declared) }

  suffixed_owner(name, declared) is some((_, :bucket))
}

// The role of a sample that has exactly its family's name.
fn bare_role(kind: Kind) -> Role? {
  match kind {
    :counter | :gauge | :untyped => :value
    :summary => :quantile
    :histogram => none
  }
}

fn suffixed_owner(name: Str, declared: Map<Text, Kind>) -> (Str, Role)? {
  from name

  (base, role) = try split_suffix(name)
  if allows(try declared.get(base), role) { (base, role) } else { none }
}

fn split_suffix(name: Str) -> (Str, Role)? {
  if name.strip_suffix("_bucket") is some(base) { return (base, :bucket) }
  if name.strip_suffix("_sum") is some(base) { return (base, :sum) }
  if name.strip_suffix("_count") is some(base) { return (base, :count) }
  none
}

// The rule for suffixes, written apart from the code that it checks.
spec fn may_join(name: Str, base: Str, role: Role, declared: Map<Text, Kind>) -> Bool {
  kind = declared.get(base)
  match role {
    :bucket => name.bytes == base.bytes + "_bucket".bytes and kind == :histogram
    :sum => name.bytes == base.bytes + "_sum".bytes and (kind == :histogram or kind == :summary)
    :count => name.bytes == base.bytes + "_count".bytes and (kind == :histogram or kind == :summary)
    :value | :quantile => false
  }
}

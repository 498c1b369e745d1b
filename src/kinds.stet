// The types that a family can be declared with.

pub type Kind = counter | gauge | histogram | summary | untyped

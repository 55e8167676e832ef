// How much a report shows. The run has to know too, since it keeps only what will be shown.

// `max_groups` is for each operation and list of callers.
pub type Detail = all | brief(max_groups: Int)

pub const usual = Detail.brief(3)

pub fn Detail.max_groups(self) -> Int? {
  match self {
    :all => none
    :brief(max_groups) => max_groups
  }
}

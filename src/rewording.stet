// The replacements that a policy approves.

pub data Rewording { from: Text, to: Text, line: Int }

pub type Rewordings { pub readonly rules: List<Rewording> = [] }

pub fn Rewordings.new() -> Rewordings { Rewordings {} }

pub fn Rewordings.add(edit self, rule: Rewording) {
  require rule.from != ""

  @rules.push(rule)
}

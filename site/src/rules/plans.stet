// Lists of changes that the manager has named and kept, and when one may be saved.
import json { Json }
import unicode
import ./step { Step }

pub const most_plans = 8
pub const longest_name = 30

// The comparison has rows of its own with these names.
pub const unchanged_name = "Unchanged"
pub const working_name = "Your changes"

pub data SavedPlan { name: Text, steps: List<Step> }
SavedPlan is Json

// Names that have the same key stand for the same plan.
pub fn key_of(name: Str) -> Text { unicode.name_key(name) }

pub type Refusal = no_changes | no_name | long_name(length: Int) | reserved_name | no_room

// Why a plan can't join those that are kept, if it can't. They're listed by their keys.
pub fn refusal_of(plan: SavedPlan, kept: Map<Text, SavedPlan>) -> Refusal? {
  spec name = unicode.name_key(plan.name)
  claim (result is none)
    == (plan.steps.size > 0
      and 1 <= unicode.grapheme_count(plan.name) <= 30
      and name != unicode.name_key("Unchanged")
      and name != unicode.name_key("Your changes")
      and (kept.has(name) or kept.size < 8))

  (key, length) = (key_of(plan.name), unicode.grapheme_count(plan.name))
  if plan.steps.is_empty() { return :no_changes }
  if length < 1 { return :no_name }
  if length > longest_name { return :long_name(length) }
  if key == key_of(unchanged_name) or key == key_of(working_name) { return :reserved_name }
  if kept.size >= most_plans and not kept.has(key) { return :no_room }
  none
}

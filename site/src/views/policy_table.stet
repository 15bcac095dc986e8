// A list of policies, each with two figures and a button that uses it all night.
import fields
import extra/data_table
import ../rules/policy { Policy }
import ../rules/trials { policies }
import ../session
import ../words

pub data Cell { text: Text, is_missed: Bool = false }
pub data PolicyRow { policy: Policy, first: Cell, second: Cell }
pub PolicyRow is fields.Fields

// `rows` is none while they're being worked out.
pub view PolicyTable(
  label: Str,
  headings: (Text, Text),
  rows: List<PolicyRow>?,
  cards: Bool = true,
  ...div,
) {
  live columns = [
    data_table.column("policy", "Policy", cell_class: "wrap", has_data: false),
    data_table.column("first", headings.0, numeric: true, has_data: false),
    data_table.column("second", headings.1, numeric: true, has_data: false),
    data_table.actions_column("Use", width: 92),
  ]
  live table = data_table.table(
    rows,
    row => words.describe_policy(row.policy),
    @columns,
    data_table.Query { page_size: policies.size },
  )

  <data_table.Table ... table={@table} label={label} cards={cards}>
    view cell(row, field) {
      match field {
        "policy" => "{words.describe_policy(row.policy)}"
        "first" => <span class.missed={row.first.is_missed}>{row.first.text}</span>
        "second" => <span class.missed={row.second.is_missed}>{row.second.text}</span>
        else => <UseButton policy={row.policy}/>
      }
    }
  </data_table.Table>
}

view UseButton(policy: Policy) {
  live is_used = session.plan.policy_at(0) == policy and not session.plan.changes_policy_midway()

  <button
    class="small use"
    aria-label="Use {words.describe_policy(policy)}"
    disabled={@is_used}
    on.click={session.use_all_night(policy)}
  >
    if @is_used { "In use" } else { "Use" }
  </button>
}

// Every joint of a tale, with its strength.
import extra/data_table
import ../../share/directions { isolated }
import ../../src/tales { Telling }
import ./joints

pub view JointTable(tellings: [Telling]) {
  live columns = [
    data_table.column("first", "First sentence"),
    data_table.column("second", "Second sentence", cell_class: "whole-line"),
    data_table.column("strength", "Strength", numeric: true, searchable: false),
  ]
  live table =
    data_table.table(joints.all_in(tellings), joint => "{joint.first}\n{joint.second}", @columns)

  <div class="stack">
    <div class="row">
      <p class="muted explanation">
        "A joint’s strength is the number of versions in which its first sentence comes directly before its second."
      </p>
      <data_table.Search table={@table} label="Find a sentence"/>
    </div>
    <data_table.Table table={@table} label="Joints">
      view cell(joint, field) {
        match field {
          "first" => <span class="sentence">{isolated(joint.first)}</span>
          "second" => <span class="sentence">{isolated(joint.second)}</span>
          else => <Strength strength={joint.strength} most={tellings.size}/>
        }
      }
    </data_table.Table>
    <data_table.Footer table={@table}/>
  </div>
}

view Strength(strength: Int, most: Int) {
  <span class="strength">
    <span class="track"><span class="bar" style.width="{strength * 100 / most}%"></span></span>
    <strong>"{strength}"</strong>
  </span>
}

// Explains a file's columns, to someone who has no README.
import ../file/cells { Column, Dialect }
import ../file/clashes { most_homes, most_installers }
import ../file/contents { most_readings }
import ./format

table meaning_of(column: Column) -> Str {
  :address     => "With the town, it says which home this is."
  :town        => "The home's town."
  :installer   => "Who installed it. The same on all of a home's rows."
  :house       => "The type of house. The same on all of a home's rows."
  :time        => "When the five minutes began, by a clock without summer time."
  :job         => "What the pump was doing."
  :outdoor     => "The outdoor air."
  :water       => "The water that the pump supplied."
  :heat        => "What the pump made, without the backup heater. A defrost takes some back."
  :electricity => "What the pump used, without the backup heater."
  :backup      => "What the backup heater used."
  :defrost     => "Whether it was defrosting, and whether the coil had ice."
}

pub view FileHelp() {
  <details class="file-help">
    <summary>"What goes in a file of readings"</summary>
    <p>
      "It's a UTF-8 CSV file, which is read in this browser and is never sent or saved. It has "
      "{Dialect.commas.label}, or {Dialect.semicolons.label}. Its first line names these twelve "
      "columns, in any order, and other columns are ignored."
    </p>
    <dl>
      for column in Column.all {
        <div>
          <dt><code>{column.name}</code></dt>
          <dd>"{meaning_of(column)} " <span class="muted">"Give {column.must_be}."</span></dd>
        </div>
      }
    </dl>
    <p>
      "Each row is five minutes at one home. Rows come in any order and may leave gaps, but no home has "
      "the same time twice. A file may have {format.whole(most_readings)} readings, {most_homes} homes "
      "and {most_installers} installers. Once it's open, other files can be added to it, and those "
      "rules and limits are then for all of them together."
    </p>
  </details>
}

// Lays out a plan as tables, for a person to read.
import unicode
import ./curtailment/curtailment { Plan, Status }

pub fn tables(plan: Plan) -> Text {
  [farm_table(plan), turbine_table(plan), cable_table(plan)].join("\n")
}

fn farm_table(plan: Plan) -> Text {
  var rows: List<List<Text>> = [["Farm", "Full kW", "Allowance kW", "Bottleneck"]]
  for farm in plan.farms {
    rows.push([
      farm.name,
      farm.full_kw.with_commas(),
      farm.allowance_kw.with_commas(),
      farm.bottleneck else "",
    ])
  }

  unicode.format_table(rows, [:left, :right, :right])
}

fn turbine_table(plan: Plan) -> Text {
  var rows: List<List<Text>> = [["Farm", "Turbine", "Target kW", "Status", "Bottleneck"]]
  for farm in plan.farms {
    for turbine in farm.turbines {
      rows.push([
        farm.name,
        turbine.name,
        turbine.target_kw.with_commas(),
        describe(turbine.status),
        turbine.bottleneck else "",
      ])
    }
  }

  unicode.format_table(rows, [:left, :left, :right])
}

table describe(status: Status) -> Str {
  :full     => "full"
  :reduced  => "reduced"
  :stopped  => "stopped"
  :low_wind => "low wind"
}

fn cable_table(plan: Plan) -> Text {
  var rows: List<List<Text>> = [["Cable", "Limit kW", "Load kW"]]
  for cable in plan.cables {
    rows.push([cable.name, cable.limit_kw.with_commas(), cable.load_kw.with_commas()])
  }

  unicode.format_table(rows, [:left, :right, :right])
}

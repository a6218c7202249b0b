// Lays out a plan as tables, for a person to read.
import unicode
import ./curtailment/curtailment { OutagePlan, Plan, Status }

pub fn tables(plan: Plan) -> Text {
  [farm_table(plan), turbine_table(plan), cable_table(plan)].join("\n")
}

fn farm_table(plan: Plan) -> Text {
  var rows: List<List<Text>> = [["Farm", "Full kW", "Allowance kW", "Bottleneck"]]
  for farm in plan.farms {
    rows.push([
      farm.name,
      farm.full_kw.with_commas(),
      farm.allowance_kw.with_commas(),
      farm.bottleneck else "",
    ])
  }

  unicode.format_table(rows, [:left, :right, :right])
}

fn turbine_table(plan: Plan) -> Text {
  var rows: List<List<Text>> = [["Farm", "Turbine", "Target kW", "Status", "Bottleneck"]]
  for farm in plan.farms {
    for turbine in farm.turbines {
      rows.push([
        farm.name,
        turbine.name,
        turbine.target_kw.with_commas(),
        describe(turbine.status),
        turbine.bottleneck else "",
      ])
    }
  }

  unicode.format_table(rows, [:left, :left, :right])
}

table describe(status: Status) -> Str {
  :full     => "full"
  :reduced  => "reduced"
  :stopped  => "stopped"
  :low_wind => "low wind"
}

fn cable_table(plan: Plan) -> Text {
  var rows: List<List<Text>> = [["Cable", "Limit kW", "Load kW"]]
  for cable in plan.cables {
    rows.push([cable.name, cable.limit_kw.with_commas(), cable.load_kw.with_commas()])
  }

  unicode.format_table(rows, [:left, :right, :right])
}

pub fn outage_tables(plan: OutagePlan) -> Text {
  [
    period_table(plan),
    energy_table(plan),
    loss_table(plan),
    stop_table(plan),
    bottleneck_table(plan),
  ].join("\n")
}

fn period_table(plan: OutagePlan) -> Text {
  var rows: List<List<Text>> = [["Start", "Farm", "Full kW", "Allowance kW", "Bottleneck"]]
  for period in plan.periods {
    for farm in period.plan.farms {
      rows.push([
        period.start.text(),
        farm.name,
        farm.full_kw.with_commas(),
        farm.allowance_kw.with_commas(),
        farm.bottleneck else "",
      ])
    }
  }

  unicode.format_table(rows, [:left, :left, :right, :right])
}

fn energy_table(plan: OutagePlan) -> Text {
  var rows: List<List<Text>> = [["Farm", "Delivered kWh", "Lost kWh"]]
  for farm in plan.farms {
    rows.push([farm.name, farm.delivered_kwh.with_commas(), farm.lost_kwh.with_commas()])
  }

  unicode.format_table(rows, [:left, :right, :right])
}

fn loss_table(plan: OutagePlan) -> Text {
  var rows: List<List<Text>> = [["Farm", "Bottleneck", "Lost kWh"]]
  for farm in plan.farms {
    for cable, kwh in farm.lost_kwh_by_cable { rows.push([farm.name, cable, kwh.with_commas()]) }
  }

  unicode.format_table(rows, [:left, :left, :right])
}

fn stop_table(plan: OutagePlan) -> Text {
  var rows: List<List<Text>> = [["Farm", "Turbine", "Stops", "Stopped minutes"]]
  for farm in plan.farms {
    for turbine in farm.turbines {
      rows.push([
        farm.name,
        turbine.name,
        turbine.stops.with_commas(),
        turbine.stopped_minutes.with_commas(),
      ])
    }
  }

  unicode.format_table(rows, [:left, :left, :right, :right])
}

fn bottleneck_table(plan: OutagePlan) -> Text {
  var rows: List<List<Text>> = [["Cable", "Lost kWh", "Bottleneck minutes"]]
  for cable in plan.cables {
    rows.push([
      cable.name,
      cable.lost_kwh.text().with_commas(),
      cable.bottleneck_minutes.with_commas(),
    ])
  }

  unicode.format_table(rows, [:left, :right, :right])
}

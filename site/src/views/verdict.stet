// The setting that's most worth checking at a home, and why.
import icons { Icon }

import ../fleets { Source }
import ../rules/advice { Setting, setting_to_check, worth_checking_percent }
import ../rules/brush { Bands, all_weather }
import ../rules/cycles { short_run_minutes }
import ../rules/evidence { Evidence }
import ../rules/ledger { Ledger }
import ../rules/precision { Precision }
import ../rules/statement { Statement }
import ./format

pub view Verdict(ledger: Ledger, evidence: Evidence, weather: Bands, source: Source) {
  bill = if weather == all_weather { "the bill" } else { "the bill in this weather" }

  if setting_to_check(ledger) is some(setting) {
    cost = ledger.amount(setting.part)
    statement = Statement(ledger)

    <section class="verdict part-{setting.part.name}">
      <Icon name={icons.wrench}/>
      <div>
        <h3>"Check first: {setting.label}"</h3>
        <p class="reason">
          "{reason_for(setting, evidence, statement.precision)} {remedy_for(setting, evidence)}"
        </p>
      </div>
      <p class="cost">
        <strong>"{format.kwh(statement.amount(setting.part), statement.precision)} kWh"</strong>
        <span>"on the logged days"</span>
        if format.percent(cost, ledger.metered.electricity) is some(share) {
          <span>"{share} of {bill}"</span>
        }
        <span>{format.cost(cost, source)}</span>
      </p>
    </section>
  } else {
    <section class="verdict group-weather">
      <Icon name={icons.snowflake}/>
      <div>
        <h3>"No setting stands out"</h3>
        <p class="reason">
          "None cost as much as {worth_checking_percent}% of {bill}."
          if format.percent(ledger.subtotal(:weather), ledger.metered.electricity) is some(share) {
            " Frost and cold took {share}, which a visit wouldn't change."
          }
        </p>
      </div>
    </section>
  }
}

fn reason_for(setting: Setting, evidence: Evidence, precision: Precision) -> Text {
  match setting {
    :heating_curve => {
      hot = evidence.overheating else panic("only a run that's too hot loses to overheating")
      (water, needed) = format.degrees_apart(hot.water, hot.water_needed)
      "In the heating runs that were too hot, with {format.degrees(hot.outdoor)} outside on average, "
        + "the radiator water averaged {water}, where {needed} would have kept this house warm."
    }
    :backup_start => {
      heat = format.kwh(precision.round(evidence.uncalled_for_backup), precision)
      "The backup heater made {heat} kWh of heat that the cold didn't call for, on the logged days."
    }
    :tank_boost => {
      runs = evidence.tank_runs.with_noun("hot water run", "hot water runs")
      "The backup heater took over in {evidence.boosted_tank_runs} of {runs}."
    }
    :defrost_timer => {
      share = format.percent(evidence.needless_defrost_electricity, evidence.defrost_electricity)
        else return "The pump defrosted a coil with no ice."
      "Of the electricity spent on defrosting, {share} went on a coil with no ice."
    }
    :start_gap => {
      runs = evidence.heating_runs.with_noun("heating run", "heating runs")
      "The compressor stopped in under {short_run_minutes} minutes in {format.whole(evidence.short_runs)} of {runs}."
    }
  }
}

fn remedy_for(setting: Setting, evidence: Evidence) -> Str {
  match setting {
    :heating_curve if evidence.has_cool_run =>
      "Other runs were too cool, so lower it only where it's too hot."
    :heating_curve => "Lower the curve a step at a time, with the radiator valves open."
    :backup_start => "Lower the outdoor temperature at which it may start."
    :tank_boost => "Turn the boost off, apart from the weekly disinfection."
    :defrost_timer => "Switch from the timer to defrosting on demand."
    :start_gap => "Widen the gap between starting and stopping."
  }
}

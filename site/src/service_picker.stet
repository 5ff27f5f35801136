// The controls with which a trip's first, last and skipped stops are picked.
import unicode
import widgets/combobox { MultiSelect, Option }
import widgets/toasts
import ./service { Service }
import ./wording
import ./workbook

pub view ServicePicker(trip: Size, service: Service) {
  var query = ""

  live between: List<Size> =
    List.filled_by(service.last - service.first - 1, at => service.first + 1 + at)
  live matches = @between.map(option)
    .filter(it => unicode.lower(it.label).contains(unicode.lower(@query.trim())))

  fn choose(chosen: Service) {
    var changed = copy workbook.sheet
    changed.choose_stops(trip, chosen) catch flaw {
      return toasts.show(wording.refused_stops(workbook.sheet, trip, flaw), kind: :error)
    }

    workbook.change(sheet => sheet = copy changed)
  }

  fn skip(options: [Option]) {
    choose(Service {
      ..service,
      skipped: @between.filter(stop => options.any(it => it.value == "{stop}")),
    })
  }

  <div class="service" role="group" aria-label="The stops that this trip serves">
    <label>
      "Starts at"
      <select value={service.first} on.change={choose(Service { ..service, first: value })}>
        <StopOptions/>
      </select>
    </label>
    <label>
      "Ends at"
      <select value={service.last} on.change={choose(Service { ..service, last: value })}>
        <StopOptions/>
      </select>
    </label>
    <div class="skips">
      <label for="skipped-stops">"Skips"</label>
      <MultiSelect
        id="skipped-stops"
        placeholder={if service.skipped.is_empty() { "No stops" } else { "" }}
        chosen={service.skipped.map(option)}
        options={@matches}
        no_options="No such stop between its first and last"
        on.search={@query = value}
        on.change={skip(value)}
      />
    </div>
  </div>
}

fn option(stop: Size) -> Option { Option { value: "{stop}", label: workbook.stop_names[stop] } }

view StopOptions() {
  for stop, name in workbook.stop_names key stop { <option value="{stop}">{name}</option> }
}

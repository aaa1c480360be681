// Takes a test's firmware through the program, as far as its routines, effects, signatures or
// report.
import /tools/assemble/assembler { Assembled, assemble }
import ./analysis { Analysis }
import ./constants { find_loaded }
import ./effects { Effects }
import ./fate { Fate }
import ./flow { FlowMap }
import ./forecasts { Pace }
import ./function_list { Listing }
import ./places { Place, Places, each_place, register_bits }
import ./processor { Address, Image }
import ./report { Report }
import ./returning { find_returning }
import ./routines { Routines, find_routines }
import ./schedule { Callers, Schedule }
import ./signature { Signature, describe }
import ./targets { TargetRange, Targets }

pub fn flows_of(image: Image, ranges: [TargetRange] = []) -> FlowMap {
  targets = Targets(ranges, image.size()).with_loaded(find_loaded(image))
  FlowMap { returning: find_returning(image, targets), image, targets }
}

pub fn targets_of(firmware: Assembled) -> List<TargetRange> {
  function_list.parse(firmware.function_list, firmware.image()).ranges
}

// The source's targets always count. Its labels are the listed functions, unless those are given.
fn inputs_of(source: Str, listed: [Address]?) -> (FlowMap, List<Address>) {
  firmware = assemble(source)
  Listing { entries, ranges } = function_list.parse(firmware.function_list, firmware.image())
  labeled = entries.map(entry => entry.address)
  (flows_of(firmware.image(), ranges), listed else labeled)
}

pub fn routines_of(source: Str, listed: [Address]? = none) -> Routines {
  (flows, addresses) = inputs_of(source, listed)
  find_routines(flows, addresses)
}

pub fn effects_of(routines: Routines, pace: Pace = Pace {}) -> Effects {
  order = Schedule(routines.calls)
  effects.settle(routines, order, Callers(order), pace)
}

pub fn signatures_of(source: Str, listed: [Address]? = none) -> List<Signature> {
  (flows, addresses) = inputs_of(source, listed)
  analysis = Analysis(flows, addresses)
  List.filled_by(analysis.routine_count(), id => {
    var found = Signature()
    describe(analysis, id, edit found)
    found
  })
}

pub fn report_text(image: Image, listing: Listing) -> Text {
  found = Report(flows_of(image, listing.ranges), listing.entries)
  var out = List<u8>()
  for piece in 0..found.piece_count() { found.add_piece(piece, edit out) }
  out.into_text() else panic("a report is UTF-8")
}

pub fn report_of(source: Str) -> Text {
  firmware = assemble(source)
  report_text(firmware.image(), function_list.parse(firmware.function_list, firmware.image()))
}

pub fn report_with_list(source: Str, list: Str) -> Text {
  image = assemble(source).image()
  report_text(image, function_list.parse(list, image))
}

// The first line of each signature.
pub fn headings_in(report: Str) -> List<Text> {
  report.lines().filter(line => line.starts_with("0x")).map(line => "{line}")
}

// The same, without their addresses.
pub fn bare_headings_in(report: Str) -> List<Text> {
  headings_in(report).map(line => "{line.cut(' ').1 else panic("a name follows the address")}")
}

pub fn list_of(set: Places) -> List<Place> {
  var all = List<Place>()
  each_place(set.mask & register_bits, place => all.push(place))
  set.each_slot(offset => all.push(:slot(offset)))
  all
}

pub fn fates_of(found: Signature) -> List<(Place, Fate)> {
  found.fates.list.flat_map(row => list_of(row.places).map(place => (place, row.evidence)))
}

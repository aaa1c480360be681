// Gives tests all of a report, or all of its signatures, at once.
import /tools/assemble/assembler { assemble }
import ./analysis { Analysis }
import ./constants { find_loaded }
import ./flow { FlowMap }
import ./function_list { Listing }
import ./places { Place, Places, each_place, register_bits }
import ./processor { Address, Image }
import ./report { Report }
import ./returning { find_returning }
import ./signature { Signature, describe }
import ./targets { TargetRange, Targets }

pub fn flows_of(image: Image, ranges: [TargetRange] = []) -> FlowMap {
  targets = Targets(ranges, image.size()).with_loaded(find_loaded(image))
  FlowMap { returning: find_returning(image, targets), image, targets }
}

pub fn report_text(image: Image, listing: Listing) -> Text {
  found = Report(flows_of(image, listing.ranges), listing.entries)
  var out = List<u8>()
  for piece in 0..found.piece_count() { found.add_piece(piece, edit out) }
  out.into_text() else panic("a report is UTF-8")
}

pub fn report_of(source: Str) -> Text {
  firmware = assemble(source)
  report_text(firmware.image(), function_list.parse(firmware.function_list, firmware.image()))
}

pub fn report_with_list(source: Str, list: Str) -> Text {
  image = assemble(source).image()
  report_text(image, function_list.parse(list, image))
}

pub fn find_signatures(
  image: Image,
  listed: [Address],
  ranges: [TargetRange] = [],
) -> List<Signature> {
  analysis = Analysis(flows_of(image, ranges), listed)
  List.filled_by(analysis.routine_count(), id => {
    var found = Signature()
    describe(analysis, id, edit found)
    found
  })
}

pub fn list_of(set: Places) -> List<Place> {
  var all = List<Place>()
  each_place(set.mask & register_bits, place => all.push(place))
  set.each_slot(offset => all.push(:slot(offset)))
  all
}

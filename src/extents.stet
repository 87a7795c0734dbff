// An extent is a part of the input, given as an entry whose value is its size.
import ./input { Input }
import ./runs { Entry }

pub spec fn covers(extents: [Entry], position: Int) -> Bool {
  any extent in extents { extent.position <= position < extent.position + extent.value }
}

pub spec fn are_whole(input: Input, contents: [u8], extents: [Entry]) -> Bool {
  every extent in extents {
    input.are_whole_records(contents, extent.position, extent.value)
  }
}

// The numbers from 0 up to `size`, which is left out.
pub fn indexes(size: Size) -> List<Size> {
  claim result.size == size and every at, index in result { index == at }

  List.filled_by(size, index => Size(index))
}

// How a network stores the numbers of its nodes and arcs.
//
// 32 bits are much kinder to the cache, and are enough for a problem's own nodes and edges. But its
// fees add to the network, and there may be any number of those.

pub trait Stored: Plain + Equal {
  const most: Size

  store(number: Int) -> Self uses nothing
    require 0 <= number <= Self.most
    claim never panics
    claim terminates
    claim result.int() == number

  int(self) -> Size uses nothing
    claim never panics
    claim terminates
    claim result <= Self.most
}

pub data Narrow { value: u32 }

pub Narrow is Stored {
  most = u32.max_value()
  inline fn store(number: Int) -> Narrow { Narrow { value: u32(number) } }
  inline fn int(self) -> Size { @value }
}

// This can number the items of any list.
pub data Wide { value: Size }

pub Wide is Stored {
  most = Size.largest()
  inline fn store(number: Int) -> Wide { Wide { value: number } }
  inline fn int(self) -> Size { @value }
}

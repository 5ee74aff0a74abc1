// What the tests of several modules share.
import ./verdict { BadByte, Breach, Flaw }

pub fn bad_byte(flaw: Flaw, offset: Int) -> Breach { :bad_byte(BadByte(flaw, offset)) }

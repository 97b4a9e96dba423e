// The pointers that are holding a slider. A browser moves a slider until it's let go, even after
// Escape, or after a scroll has canceled the pointer. Only a new slider in its place stops that, so
// a slider takes its `key` from here.
pub type Hold { pub readonly key: Int = 0, pointers: Set<Int> = Set() }

pub fn Hold.new() -> Hold { Hold {} }

pub fn Hold.is_held(self) -> Bool { not @pointers.is_empty() }

pub fn Hold.grab(edit self, pointer: Int) { _ = @pointers.add(pointer) }

pub fn Hold.release(edit self, pointer: Int) { _ = @pointers.swap_remove(pointer) }

pub fn Hold.release_all(edit self) { @pointers.clear() }

// Takes the slider away from whatever is holding it.
pub fn Hold.break_off(edit self) {
  @release_all()
  @key += 1
}

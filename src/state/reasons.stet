// Her reasons, and the memos that may give one away. Their tables are private to this module.
part of state

// Why a student has her grants.
pub data Reasons { text: LongText }

// Her adviser's note of why a sitting was booked when it was. It may well give one of her reasons.
pub data Memo { text: MemoText } where not text.is_empty()
pub type MemoText = Text where it.size <= 500

// These are the only ways to the reasons from outside this module.
pub fn State.stored_reasons(self, student_id: Str) -> Private<Reasons>? { @reasons.get(student_id) }

pub fn State.set_reasons(edit self, student_id: Str, take reasons: Reasons) {
  @reasons.put(student_id, Private(student_id, reasons))
}

// These are the only ways to the memos from outside this module.
pub fn State.stored_memo(self, key: SittingKey) -> Private<Memo>? { @memos.get(key) }

// An empty text removes the memo.
pub fn State.set_memo(edit self, key: SittingKey, take text: MemoText) {
  if text.is_empty() { return @remove_memo(key) }
  @memos.put(key, Private(key.1, Memo { text }))
}

fn State.remove_memo(edit self, key: SittingKey) { @memos.remove(key) }

// ## Rules
// The rule on her reasons is in `guard_grants`, since it covers her grants too.

fn guard_memos(before: State, after: State, edit tx: Tx) {
  State { sittings, memos, .. } = after
  memo_by_adviser = memos.all_changes(before.memos, (key, _, later) => {
    if later is none and not sittings.has(key) { return true }
    before.advises(tx.user_id, key.1) and (later is none or later?.owner == key.1)
  })

  kept_memo = tx.keeps_rule("only her adviser changes a sitting's memo", memo_by_adviser)
  proved require kept_memo

  no_stray_memo = memos.all_changes(
    before.memos,
    (key, _, later) => later is none or sittings.has(key),
  )
    and sittings.all_changes(
      before.sittings,
      (key, _, later) => later is not none or not memos.has(key),
    )

  kept_no_stray_memo = tx.keeps_rule("no memo is kept without its sitting", no_stray_memo)
  proved require kept_no_stray_memo
}

// ## What the claims mean

pub spec fn State.memo_text(self, key: SittingKey) -> Text? {
  stored = try @memos.row(key)
  stored.read(private_rows.read_as(key.1))?.text
}

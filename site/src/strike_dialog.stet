// The form that strikes an entry or a whole letter.
import ../../src/records { Line }
import ./fields { Field, FormButtons, FormDialog }

// `what` says which entries will go, and `effect` what that means. `on.strike` is given the reason.
pub view StrikeDialog(title: Str, what: Str, effect: Str, on.strike: Line, on.close) {
  fn strike(reason: Line) { await on.strike(reason) }

  <FormDialog title={title} on.close={on.close()}>
    <form
      on.submit={
        await strike(form)
        on.close()
      }
    >
      <p><strong>{what}</strong></p>
      <p>"{effect} It stays on the council's record, and can't be unstruck."</p>
      <Field label="Reason" hint="Only the council sees this." name="reason" autofocus/>
      <FormButtons submit="Strike it" on.cancel={on.close()}/>
    </form>
  </FormDialog>
}

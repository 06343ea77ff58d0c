import router

// Has the browser ask before the page is reloaded or closed, while that would lose something.
pub view LeaveGuard(has_unsaved_work: Bool) {
  task ask {
    run while has_unsaved_work

    await router.ask_before_leaving("Leave without saving?")
  }
}

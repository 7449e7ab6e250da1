button { align-self: stretch; justify-self: stretch; min-height: 2.6rem }

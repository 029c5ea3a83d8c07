@import "stet/look";

/* Stem green on cool gray. Red is kept for trolleys that are trapped, and amber for those in the way. */
@palette { color: #17694f; gray: cool }

.account-link { display: flex; align-items: center; gap: .5rem; color: inherit; text-decoration: none }
.short-form { max-width: 28rem }
.lane-form { align-items: start }
.lane-form > div { flex: 0 1 12rem }
.lane-form > button { margin-top: 1.6rem }

.entrance { max-width: 28rem; padding-top: 10vh }
.entrance > hgroup { text-align: center }
.entrance > hgroup svg { width: 3rem; height: 3rem; margin-inline: auto; color: var(--primary-text) }
.sign-in { width: 100%; max-width: 24rem; margin-inline: auto }
.signed-out { visibility: hidden }
.sign-in-again { width: 26rem; border: 0; background: none; box-shadow: none }
.sign-in-again[open] { display: grid; gap: 1rem }
.sign-in-again > .row { order: -1 }
.sign-in-again::backdrop { background: var(--background) }
fieldset[name=code] { display: contents }

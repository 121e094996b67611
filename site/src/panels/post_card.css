/* Its height is fixed, so that the buttons under it stay put from year to year. */
.post { display: grid; flex: none; align-content: safe center; gap: 3px; height: 6.6rem; padding: 6px 14px; overflow-y: auto; border-bottom: 1px solid var(--rule); background: #f6edd6 }
p { margin: 0; font-size: 0.92rem; line-height: 1.22 }
.news { color: var(--green); font-weight: 700 }
q { font-style: italic }
cite { color: var(--faded); font-style: normal; white-space: nowrap }

@container (min-width: 600px) {
  .post { height: 5.4rem }
}

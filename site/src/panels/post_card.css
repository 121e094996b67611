/* It has room for a usual year's post, so that the buttons under it move only when there's more. */
.post { display: grid; flex: none; align-content: center; gap: 3px; min-height: 6.6rem; padding: 6px 14px; border-bottom: 1px solid var(--rule); background: #f6edd6 }
p { margin: 0; font-size: 0.92rem; line-height: 1.22 }
.news { color: var(--green); font-weight: 700 }
q { font-style: italic }
cite { color: var(--faded); font-style: normal; white-space: nowrap }

@container (min-width: 600px) {
  .post { min-height: 5.4rem }
}

.catalog { margin: 0; padding: 0; list-style: none }
li { display: grid; grid-template-columns: 30px 1fr auto; align-items: center; gap: 0 10px; margin: 0; padding: 8px 14px; border-bottom: 1px solid #ece2ca }
li p { grid-column: 2 / -1; margin: 0; font-size: 0.875rem; line-height: 1.3 }
h3 { margin: 0; font-size: 1.02rem; letter-spacing: 0 }
.emblem { display: grid; place-items: center; width: 30px; height: 30px; border-radius: 50%; background: #efe3c4; color: var(--green) }
.invention.fitted .emblem { background: var(--green); color: var(--brass) }
.fitted { background: #f1f3e4 }
.future { padding-block: 4px; color: var(--faded) }
.future h3 { color: inherit; font-weight: 400 }
.future .emblem { background: none; color: inherit }
.lesson { color: #8a3d22; font-style: italic }
.terms { color: var(--faded); font-size: 0.875rem }
.advice { margin: 0; padding: 8px 14px; border-bottom: 1px solid #ece2ca; color: var(--faded); font-size: 0.875rem; line-height: 1.3 }
.unprovided { color: var(--red); font-weight: 700 }
.boast { grid-column: 2 / -1; margin-top: 2px }
.boast label { display: flex; align-items: center; gap: 8px; width: fit-content; min-height: 28px; color: var(--green); font-size: 0.875rem; font-weight: 700; line-height: 1.2 }
.boast input { margin: 0 }
.boast p { color: var(--faded); font-size: 0.8rem; line-height: 1.25 }

.measures { display: flex; flex-wrap: wrap; justify-content: center; gap: 4px 18px; color: var(--mist); font-size: 0.875rem }
.kind { white-space: nowrap }
.kind b { color: var(--wax); font-weight: 600 }
.kind i { padding: 1px 5px; border-radius: 5px; background: #ffffff14; color: var(--butter); font-style: normal }

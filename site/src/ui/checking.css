label { display: flex; flex: none; align-items: center; gap: 0.4rem; min-height: 2.5rem; font-size: 0.92rem; cursor: pointer; }
.check-line { margin: 0.3rem 0 0; color: var(--faded-ink); font-size: 0.92rem; line-height: 1.2; }
.warns { color: var(--red-chalk); font-weight: 700; }

.whisper { margin: 0.5rem 0 0; padding: 0.4rem 0.6rem; border: 1px solid var(--rule); border-radius: 10px; background: var(--cream); font-size: 0.92rem; line-height: 1.2; }
cite { color: var(--clay); }

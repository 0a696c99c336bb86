.prompt {
  display: flex;
  flex: none;
  flex-wrap: wrap;
  align-items: center;
  justify-content: end;
  gap: 0 2px;
  padding-bottom: 8px;
  border-bottom: 1px solid var(--rule);
}

/* There's always room for the warning, so that the list doesn't jump when it comes. */
.messages { display: grid; flex: 1 1 380px; align-content: center; min-height: 46px; margin-right: 6px }
.messages p { margin: 0; line-height: 1.25 }
.line { display: flex; align-items: center; gap: 8px }
/* The longest word makes a message of many lines, which mustn't push the list off the paper. */
.line p { flex: 1; max-height: 5lh; overflow: hidden auto; overflow-wrap: anywhere }
.dead-end + .line p { max-height: 3lh }

.waiting { margin: 0; overflow: hidden auto; overflow-wrap: anywhere; color: var(--taught); font-size: 14px; line-height: 1.25 }
.waiting:not(:empty) { max-height: 6lh; margin-bottom: 4px }

.dead-end {
  display: flex;
  align-items: center;
  gap: 8px;
  padding: 5px 6px 5px 10px;
  border-radius: 10px;
  background: #f9d9cb;
  color: #74200a;
  font-size: 14px;
}

.dead-end p { flex: 1 }
.dead-end :global(svg), .dead-end button { flex: none }
.dead-end button { background: var(--heel); color: #fff }

@media (width < 700px) {
  .prompt { justify-content: space-between; padding-bottom: 2px }
  .messages { margin: 0; font-size: 14px }
  .dead-end, .waiting { font-size: 13px }
  .dead-end :global(svg) { display: none }
}

.prompt {
  display: flex;
  flex-wrap: wrap;
  align-items: center;
  gap: 0 2px;
  min-height: 44px;
  padding-bottom: 8px;
  border-bottom: 1px solid var(--rule);
}

.prompt p { flex: 1 1 300px; margin: 0 8px 0 0; line-height: 1.3 }
.refusal { color: var(--heel); font-weight: 600 }

.dead-end {
  display: flex;
  align-items: center;
  gap: 10px;
  margin-bottom: -8px;
  padding: 6px 8px 6px 12px;
  border-radius: 10px;
  background: #f9d9cb;
  color: #74200a;
}

.dead-end p { flex: 1; margin: 0; line-height: 1.3 }
.dead-end :global(svg), .dead-end button { flex: none }

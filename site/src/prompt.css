.prompt {
  display: flex;
  flex-wrap: wrap;
  align-items: center;
  gap: 0 2px;
  min-height: 44px;
  padding-bottom: 8px;
  border-bottom: 1px solid var(--rule);
}

.prompt p { flex: 1 1 300px; margin: 0 8px 0 0; line-height: 1.3 }
.refusal { color: var(--heel); font-weight: 600 }
